import time { Date }
import ./waitlist { Holding, Offers, Reader, Terms }

test "a list that was saved before there were books is read whole, as the only one" {
  text = `{"title":"Emma","readers":[{"id":7,"name":"Pia"},{"id":2}],`
    + `"holdings":[{"id":4,"format":{"electronic":3},"due":"2027-03-05"}],`
    + `"terms":{"loan_days":14,"lateness":1,"spread":2,"pickup_days":5},`
    + `"offers":{"currency":"eur","print_price":12.50,"delivery_days":6,"license_price":40.00,`
    + `"license_loans":9,"shortest_loan":8},"target":{"within":30},"retired_id":11}`
  library = json.decode_saved<Library>(text)
  list = library.books[0].list
  expect library.books.size == 1 and library.currency == :eur
  expect list.title == "Emma" and list.target == :within(30) and list.retired_id == 11
  expect list.readers == [Reader { id: 7, name: "Pia" }, Reader { id: 2 }]
  expect list.holdings == [Holding { id: 4, format: :electronic(3), due: Date.of(2027, 3, 5) }]
  expect list.terms == Terms { loan_days: 14, lateness: 1, spread: 2, pickup_days: 5 }
  expect list.offers == Offers {
    print_price: 12.50,
    delivery_days: 6,
    license_price: 40,
    license_loans: 9,
    shortest_loan: 8,
  }
}

test "any library reads back as it was saved" (library: Library) {
  expect json.try_decode<Library>(json.encode(library)) == library
}
