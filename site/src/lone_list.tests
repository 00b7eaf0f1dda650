import test_tabs { css }
import ./library { Library }
import ./steps { bars, is_stored, open_text, titles, waits }

test "a list that was saved before there were books is read whole, as the only one" {
  text = `{"title":"Emma","readers":[{"id":7,"name":"Pia"},{"id":2}],`
    + `"holdings":[{"id":4,"format":{"electronic":3},"due":"2027-03-05"}],`
    + `"terms":{"loan_days":14,"lateness":1,"spread":2,"pickup_days":5},`
    + `"offers":{"currency":"eur","print_price":12.50,"delivery_days":6,"license_price":40.00,`
    + `"license_loans":9,"shortest_loan":8},"target":{"within":30},"retired_id":11}`
  library = json.decode_saved<Library>(text)
  list = library.books[0].list
  expect library.books.size == 1 and library.currency == :eur
  expect list.title == "Emma" and list.target == :within(30) and list.retired_id == 11
  expect list.readers == [Reader { id: 7, name: "Pia" }, Reader { id: 2 }]
  expect list.holdings == [Holding { id: 4, format: :electronic(3), due: Date.of(2027, 3, 5) }]
  expect list.terms == Terms { loan_days: 14, lateness: 1, spread: 2, pickup_days: 5 }
  expect list.offers == Offers {
    print_price: 12.50,
    delivery_days: 6,
    license_price: 40,
    license_loans: 9,
    shortest_loan: 8,
  }
}

test "a list that an earlier version saved is read as it was" with test_tabs {
  stored = `{"title":"Emma","readers":[{"id":7,"name":"Pia"},{"id":2,"name":"Quinn"}],`
    + `"holdings":[{"id":7,"format":"print","due":"2027-03-05"},`
    + `{"id":2,"format":{"electronic":3}}],`
    + `"terms":{"loan_days":21,"lateness":3,"spread":4,"pickup_days":2},`
    + `"offers":{"currency":"usd","print_price":28.00,"delivery_days":10,"license_price":55.00,`
    + `"license_loans":26,"shortest_loan":7},"target":{"within":42}}`
  tab = open_text(stored)
  expect bars(tab) == ["1 Pia", "2 Quinn"]
  expect tab.texts(css(".answer h2")) == ["Quinn can expect a turn in 7 days."]
}

test "a list that was saved before there were books opens as one, and lends its currency"
    with test_tabs {
  names =
    "Amara Ben Chloe Dev Elena Farid Grace Hugo Ines Jonas Kofi Lena Mateo Nadia".split(' ').list()
  readers = List.filled_by(names.size, id => "\{\"id\":{id},\"name\":\"{names[id]}\"}").join(",")
  text = `{"title":"The Left Hand of Darkness","readers":[`
    + readers
    + `],"holdings":[`
    + `{"id":0,"format":"print","due":"2027-03-03"},{"id":1,"format":"print","due":"2027-03-10"},`
    + `{"id":2,"format":"print","due":"2027-03-18"},`
    + `{"id":3,"format":{"electronic":2},"due":"2027-03-08"}],"offers":{"currency":"eur"}}`
  tab = open_text(text)
  expect titles(tab) == ["The Left Hand of Darkness"]
  expect tab.count(css(".unread .alert, .toast, #notices > *")) == 0
  expect waits(tab) == ["in 82 days", "in 98 days", "in 114 days"]
  expect tab.value("Budget") == "" and tab.texts(css(".totals dd"))[0] == "€111"
  tab.click("Add a book")
  tab.type("Prices are in", "GBP")
  tab.type("Open book", "The Left Hand of Darkness")
  expect tab.texts(css(".option .price")) == ["£112 Cheaper to buy", "£165"]
  expect tab.texts(css(".totals dd"))[0] == "£111"
  tab.click("Remove Ben")
  expect is_stored(tab, "Nadia") and not is_stored(tab, "Ben")
}
