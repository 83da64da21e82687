import ./setup { going }

// The claims read these columns too, so they wouldn't notice a wrong one. The numbers are
// README.md's.
test "each kind of guest has the space, patience and fare that the player is told" {
  (kind, space, seconds, fare) = each(
    (Kind.regular, 1, 20, 10),
    (:executive, 1, 14, 20),
    (:cart, 3, 25, 30),
    (:tourist, 1, 30, 10),
  )

  expect kind.space == space and kind.fare == fare
  expect going('1', 'L', kind).patience() == seconds * 20
}
