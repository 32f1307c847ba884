import ./message

test "every sample can be spelled, and they come round in turn" {
  var joke = jokes[0]
  for sample in jokes {
    expect joke == sample
    expect message.problem_with(joke.said) is none
      and message.problem_with_meant(joke.meant) is none
    joke = after(joke)
  }

  expect joke == jokes[0]
}
