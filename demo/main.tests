import system { FakeLog, FakeStdout }

test "the demo converts fields, refuses headings that collide, and names every column" {
  var stdout = FakeStdout.new()
  code = with Console = edit stdout, Log = FakeLog.new() { main() }
  expect code == 0
  expect stdout.out.utf8_lossy().lines() == [
    "user_id -> UserID",
    "xml_http_request -> XMLHTTPRequest",
    "oauth2_url -> OAuth2URL",
    "x_url -> XUrl",
    "point_x_y -> PointXy",
    "Imported customers.name, 1st.quarter, größe.cm",
    `Can't import: "Price ($)" and "Price (€)" would become "price"`,
    "field_2024_sales class_field field notes notes_2 plus_one",
    "requested_delivery_date_of requested_delivery_date_of_2 age",
  ]
}
