// Examples of a limit on identifiers, through the package's public interface.

import name_case { Converter, Namer, Pin, Style, camel, pascal, snake }
import unicode

const box = "Estimated Delivery Date of Box"  // This has 30 bytes.

test "an identifier that's too long loses whole words, and there's no limit by default" {
  question = "Please tell us anything else that you would like us to know about your stay"
  expect Namer(Converter(snake), limit: 63).identifiers([question, "Age"])
    == ["please_tell_us_anything_else_that_you_would_like_us_to_know", "age"]
  expect Namer(Converter(snake)).identifiers([question, "Age"])
    == ["please_tell_us_anything_else_that_you_would_like_us_to_know_about_your_stay", "age"]
}

test "an identifier of exactly the limit's length fits" {
  names: List<Text> = [box, "Scheduled Delivery Date of Box Two", "Requested Delivery Date of Item"]
  expect Namer(Converter(snake), limit: 30).identifiers(names) == [
    "estimated_delivery_date_of_box", "scheduled_delivery_date_of_box",
    "requested_delivery_date_of",
  ]
}

test "its words are found with the converter's acronyms" {
  names: List<Text> = [
    "maximum_allowed_size_of_each_http_request", "maximum_permitted_size_of_every_http_request",
  ]
  expect Namer(Converter(camel, ["HTTP"]), limit: 30).identifiers(names)
    == ["maximumAllowedSizeOfEachHTTP", "maximumPermittedSizeOfEvery"]
}

test "its words are found with the converter's digit rule" {
  names: List<Text> = ["Latest Uploaded Archive sha256sum"]
  expect Namer(Converter(camel, digits: :with_next), limit: 30).identifiers(["My {names[0]}"])
    == ["myLatestUploadedArchive256sum"]
  expect Namer(Converter(snake), limit: 30).identifiers(names) == ["latest_uploaded_archive_sha256"]
  expect Namer(Converter(snake, digits: :inside_word), limit: 30).identifiers(names)
    == ["latest_uploaded_sha256sum"]
}

test "the limit counts bytes" {
  expect Namer(Converter(snake), limit: 63)
      .identifiers(["Насколько вы удовлетворены качеством обслуживания?"])
    == ["насколько_вы_удовлетворены"]
}

test "a first word that's too long loses whole characters" {
  names: List<Text> = [
    "Donaudampfschifffahrtsgesellschaft Name",
    "今回のご宿泊における客室の清潔さ",
  ]
  expect Namer(Converter(snake), limit: 32).identifiers(names)
    == ["donaudampfschifffahrtsgesellscha", "今回のご宿泊における"]
}

test "a first word can lose part of a Korean syllable that's written in separate letters" {
  expect Namer(Converter(snake), limit: 30).identifiers([unicode.nfd("고객만족도조사결과")])
    == [unicode.nfd("고객만조")]
}

test "the filler counts toward the limit" {
  names: List<Text> = ["2024 Sales in the Northern Region", "Notes", "Notes"]
  expect Namer(Converter(snake), limit: 30).identifiers(names)
    == ["field_2024_sales_in_the", "notes", "notes_2"]
}

test "a shortened identifier never takes one that fits, even one with a number" {
  names: List<Text> = ["notes_donaudampfschifffahrtsgesellschaft", "Notes", "Notes"]
  expect Namer(Converter(snake), limit: 30).identifiers(names) == ["notes_3", "notes", "notes_2"]
}

test "a shortened identifier is never reserved or a pin's" {
  names: List<Text> = ["Class Donaudampfschifffahrtsgesellschaft"]
  pins = [Pin { name: "Gone", identifier: "class" }]
  expect Namer(Converter(snake), reserved: ["class"], limit: 30).identifiers(names) == ["class_2"]
  expect Namer(Converter(snake), pins: pins, limit: 30).identifiers(names) == ["class_2"]
  expect Namer(Converter(pascal), ["CLASS"], ignore_case: true, limit: 30).identifiers(names)
    == ["Class2"]
}

test "a number never takes another entry's shortened spelling" {
  names: List<Text> = ["{box} B", "{box} A", "Estimated Delivery Date of 2 Boxes"]
  expect Namer(Converter(snake), limit: 30).identifiers(names) == [
    "estimated_delivery_date_of_3", "estimated_delivery_date_of_box",
    "estimated_delivery_date_of_2",
  ]
}

test "an identifier that was too long holds no spelling, even if case is ignored" {
  names: List<Text> = ["ı".repeat(20), "i".repeat(20) + " " + "x".repeat(20)]
  expect Namer(Converter(snake), ignore_case: true, limit: 30).identifiers(names)
    == ["ı".repeat(15), "i".repeat(20)]
}

test "a number is given room by losing words, or else characters" {
  namer = Namer(Converter(snake), limit: 30)
  expect namer.identifiers([box, box])
    == ["estimated_delivery_date_of_box", "estimated_delivery_date_of_2"]
  expect namer.identifiers(List<Text>.filled(11, "Estimated Delivery Date of X Boxes"))[8..] == [
    "estimated_delivery_date_of_x_9", "estimated_delivery_date_of_10",
    "estimated_delivery_date_of_11",
  ]
  expect namer.identifiers(List<Text>.filled(10, "Donaudampfschifffahrtsgesellschaft"))[8..]
    == ["donaudampfschifffahrtsgesell_9", "donaudampfschifffahrtsgesel_10"]
}

test "with no separator, the filler before a number is given room too" {
  names = List<Text>.filled(2, "Customer Billing Address Line 1")
  expect Namer(Converter(camel), filler: "no", limit: 30)
      .identifiers(["{names[0]} Extra", "{names[1]} Other"])
    == ["customerBillingAddressLine1", "customerBillingAddressLine1No2"]
  expect Namer(Converter(camel), filler: "no", limit: 30)
      .identifiers(names.map(name => "{name} Extra"))
    == ["customerBillingAddressLine1", "customerBillingLine1Extra2"]
  expect Namer(Converter(camel), limit: 30).identifiers(names)
    == ["customerBillingAddressLine1", "customerBillingLine1Field2"]
}

test "the filler may be longer than the limit" {
  namer = Namer(Converter(camel), filler: "f".repeat(40), limit: 30)
  expect namer.identifiers(["", "", "a1", "a1"])
    == ["f".repeat(30), "f".repeat(29) + "2", "a1", "a2"]
}

test "if a separator leaves no room for a number, the number is written in letters" {
  names: List<Text> = ["Unit Price", "Unit Cost", "Unit", "d"]
  roomy = Style { ..snake, separator: "_".repeat(28) }
  expect Namer(Converter(roomy), limit: 30).identifiers(names)
    == ["u{roomy.separator}3", "u{roomy.separator}2", "unit", "d"]

  crowded = Style { ..snake, separator: "_".repeat(each(29, 100)) }
  expect Namer(Converter(crowded), limit: 30).identifiers(names) == ["e", "c", "unit", "d"]
}

test "letters with no case are used if acronyms would part the others" {
  style = Style { separator: "_".repeat(29), first: :upper, later: :upper }
  names = List<Text>.filled(12, "Unit")
  expect Namer(Converter(style, ["A", "B"]), limit: 30).identifiers(names)[8..]
    == ["J", "\u{5d2}\u{5d1}", "\u{5d2}\u{5d2}", "BC"]
}

test "a shortened identifier keeps its own number" {
  namer = Namer(Converter(snake), limit: 30)
  expect namer.identifiers(List.filled_by(12, at => "{box} {at + 1}"))
    == List.filled_by(12, at => "estimated_delivery_date_of_{at + 1}")
  expect namer.identifiers([9, 10, 11].map(week => "Total sales revenue for week {week} (USD)"))
    == [
      "total_sales_revenue_for_week_9", "total_sales_revenue_for_10", "total_sales_revenue_for_11",
    ]
  expect Namer(Converter(camel), limit: 30).identifiers(["Total net sales revenue for the week 10"])
    == ["totalNetSalesRevenueForWeek10"]
}

test "it keeps its own number beside one that it's given, before shortening or after" {
  namer = Namer(Converter(snake), limit: 30)
  expect namer.identifiers(List<Text>.filled(2, "Primary Billing Address Line 1"))
    == ["primary_billing_address_line_1", "primary_billing_address_1_2"]
  expect namer.identifiers(["{box} 10", "Estimated Delivery Date of Bag 10"])
    == ["estimated_delivery_date_10_2", "estimated_delivery_date_of_10"]
}

test "numbers are lost from the end, once the other words are gone" {
  expect Namer(Converter(snake), limit: 30).identifiers(["Sales in 2019 2020 2021 2022 2023 2024"])
    == ["sales_2019_2020_2021_2022_2023"]
}

test "a name whose numbers are early, or that has none, loses words from its end" {
  names: List<Text> = [
    "Requested Delivery Date of Item",
    "Requested Delivery Date of Order",
    "2024 Sales in the Northern Region",
  ]
  expect Namer(Converter(snake), limit: 30).identifiers(names)
    == ["requested_delivery_date_of", "requested_delivery_date_of_2", "field_2024_sales_in_the"]
}

test "a word stays if its loss would run two numbers together" {
  namer = Namer(Converter(camel, digits: :own_word), limit: 30)
  expect namer.identifiers(["Total net sales revenue week 1 morning 2"])
    == ["totalNetSalesRevenue1Morning2"]
  expect namer.identifiers(["Total net sales revenue week 1 late morning 2"])
    == ["totalNetSalesRevenueWeek1Late2"]
  expect namer.identifiers(["Total net sales revenue week 1\u{305} morning ٣"])
    == ["totalNetSales1\u{305}Morning٣"]
}

test "a question that's written without spaces is one word, and can be lost whole" {
  expect Namer(Converter(snake), limit: 30).identifiers(["1. 今回のご宿泊における客室の清潔さ"])
    == ["field_1"]
}
