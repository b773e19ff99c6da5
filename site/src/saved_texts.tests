// Texts that the page has saved on map 8, for tests to put in the browser's storage.

// This is what the first version of the page saved.
pub const first_version = `[{"map":8,"stops":[`
  + `{"sale":{"village":2,"offer":{"letter":112,"price":4}},"word":"articles"},`
  + `{"sale":{"village":5,"offer":{"letter":99,"price":9}},"word":"realist"}],`
  + `"is_home":true,"score":{"takings":13,"possible":55}}]`

// A plan of P at Gravy Hill, and C at Stockpot.
pub const two_stops = `[{"map":8,"sales":[{"village":2,"offer":{"letter":112,"price":4}},`
  + `{"village":5,"offer":{"letter":99,"price":9}}]}]`
