import fields
import extra/data_table

// Most tables here are short, so they only get a footer once they need one.
pub view Pages<T: fields.Fields + Owned + Copy>(table: data_table.table<T>) {
  if table.records.size > 25 { <data_table.Footer table={table}/> }
}
