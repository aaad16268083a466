// Uses the package as a code generator and a spreadsheet importer would.

import name_case { Converter, Namer, Pin, Style }

fn generate_fields() {
  converter = Converter(name_case.pascal, acronyms: ["HTTP", "ID", "OAuth", "URL", "XML"])
  for field in ["user_id", "xml_http_request", "oauth2_url", "x_url", "point_x_y"] {
    Console.print("{field} -> {converter.convert(field)}")
  }
}

fn import_headings(headings: [Text]) {
  dotted = Style { separator: ".", first: :lower, later: :lower }
  converter = Converter(dotted, digits: :inside_word)
  columns = converter.convert_all(headings) catch name_case.Collisions(report) {
    for group in report.groups { Console.print("Can't import: {group}") }
    return
  }

  Console.print("Imported {columns.join(", ")}")
}

fn name_columns() {
  pins = [Pin { name: "+1", identifier: "plus_one" }]
  namer = Namer(Converter(name_case.snake), reserved: ["class"], pins: pins)
  fields = namer.identifiers(["2024 Sales", "class", "%", "Notes", "Notes", "+1"])
  Console.print(fields.join(" "))
}

fn shorten_columns() {
  namer = Namer(Converter(name_case.snake), limit: 30)
  columns = namer.identifiers([
    "Requested Delivery Date of Item",
    "Requested Delivery Date of Order",
    "Age",
  ])
  Console.print(columns.join(" "))
}

fn main() {
  generate_fields()
  import_headings(["Customer's Name", "1st Quarter", "Größe (cm)"])
  import_headings(["Price ($)", "Quantity", "Price (€)"])
  name_columns()
  shorten_columns()
}
