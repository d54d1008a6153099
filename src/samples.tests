// A small table that the tests share.
import ./allergens { Table }

pub const table_text = """
  milk: butter, cream, butter milk, goat's cheese
  wheat: wheat flour, soy sauce
  soy: soy sauce
  peanut: peanut butter
  nut: almond
  egg:
  sulphite: E220
  except: cocoa butter, cream of tartar, coconut milk, nut free
  """

pub fn sample_table() -> Table {
  allergens.parse(table_text) catch _ { panic("the table is valid") }
}
