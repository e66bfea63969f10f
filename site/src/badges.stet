// How a letter, a filing or a job reads.
import ../../share/kinds { LetterStatus, Readiness }

pub view LetterBadge(status: LetterStatus) {
  <span class="badge" class.success={status is :in_force} class.danger={status is :withdrawn}>
    {status.label}
  </span>
}

pub view ReadinessBadge(readiness: Readiness) {
  <span
    class="badge"
    class.success={readiness is :ready}
    class.warning={readiness is :file_sooner}
    class.danger={readiness is :out_of_reach}
  >
    {readiness.label}
  </span>
}
