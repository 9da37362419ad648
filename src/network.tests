import ./samples { usual_network }

test "a travel time is for one direction, and is never guessed" {
  network = usual_network()
  expect network.travel_minutes("depot", "market") == 10
  expect network.travel_minutes("market", "depot") == 20
  expect network.travel_minutes("pier", "pier") == 0
  expect network.travel_minutes("market", "pier") is none
  expect network.travel_minutes("pier", "depot") is none
}
