import ../share/schedule { march, swap }

test "a closing is sent under the name that pages already know" {
  closing = Closing { outcome: :declined, date: march(2), agreements_before: 1 }
  made = Proposal {
    author: :first,
    terms: swap(to_first: [march(3)]),
    note: "",
    date: march(1),
    closing,
  }

  expect json.encode(made).contains(`"ending":{"outcome":"declined","date":"2027-03-02"`)
}
