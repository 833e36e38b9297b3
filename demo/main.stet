// A property site, which finds the saved searches that each new listing satisfies.
import ruleindex { Scalar, ScalarIndex }

data Listing { town: Text, price: Int, bedrooms: Int, garden_area: F64? = none }

type Field = town | price | bedrooms | garden_area
type Searches = ScalarIndex<Text, Field>

fn Listing.value_of(self, field: Field) -> Scalar? {
  match field {
    :town => Scalar.of_text(@town)
    :price => Scalar.of_int(@price)
    :bedrooms => Scalar.of_int(@bedrooms)
    :garden_area => Scalar.of_float(try @garden_area)
  }
}

fn announce(searches: Searches, listing: Listing) {
  people = searches.matches(field => listing.value_of(field))
  title = "{listing.bedrooms} bedrooms in {listing.town} for {listing.price.with_commas()}"
  Console.print("{title}: tell {people.join(", ")}")
}

fn main() {
  var searches = Searches.new()
  searches.add("Ada", [
    :equals(:town, Scalar.of_text("York")),
    :at_most(:price, Scalar.of_int(300_000)),
  ])
  searches.add("Ben", [
    :one_of(:town, [Scalar.of_text("Leeds"), Scalar.of_text("York")]),
    :between(:bedrooms, Scalar.of_int(3), Scalar.of_int(4)),
  ])

  searches.add("Cy", [:at_least(:garden_area, Scalar.of_int(50))])
  searches.add("Dee", [])  // Dee hears about every listing.

  // Eve wants Leeds, or any home with a garden, but nothing that's both small and dear.
  searches.add_any(
    "Eve",
    [[:equals(:town, Scalar.of_text("Leeds"))], [:present(:garden_area)]],
    exceptions: [
      [:less_than(:bedrooms, Scalar.of_int(3)), :at_least(:price, Scalar.of_int(400_000))],
    ],
  )

  flat = Listing { town: "York", price: 210_000, bedrooms: 2 }
  announce(searches, flat)
  announce(searches, Listing { town: "Leeds", price: 450_000, bedrooms: 4, garden_area: 82.5 })
  announce(searches, Listing { town: "Hull", price: 120_000, bedrooms: 2, garden_area: 20.0 })
  announce(searches, Listing { town: "Leeds", price: 480_000, bedrooms: 2 })

  Console.print("Ada has found a home.")
  searches.remove("Ada")
  announce(searches, flat)
}
