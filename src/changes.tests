import ../share/details { Option }
import ./helpers/samples { due, notch, pipe_details }

const pipe = pipe_details(due)

// The pipe question with these options, by their ids, and the one that's the fallback.
fn with_options(options: [(Int, Str)], fallback: Int) -> Details {
  Details { ..pipe, options: options.map(((id, text)) => Option { id, text }), fallback }
}

const oak_or_ash = with_options([(1, "Oak"), (2, "Ash")], fallback: 1)

test "each part is listed by itself, as it was and as it became" {
  expect between(pipe, pipe).is_empty()
  expect between(pipe, Details { ..pipe, title: "A duct" })
    == Changes { title: Change { was: "A pipe is in the way", became: "A duct" } }
  expect between(pipe, Details { ..pipe, place: "Tills" })
    == Changes { place: Change { was: "", became: "Tills" } }
  expect between(pipe, Details { ..pipe, background: "It's gas" })
    == Changes { background: Change { was: "", became: "It's gas" } }
  expect between(pipe, Details { ..pipe, fallback: notch })
    == Changes { fallback: Change { was: "Shift the bay", became: "Notch the panel" } }
  expect between(pipe, pipe_details(due + 1ms))
    == Changes { deadline: Change { was: due, became: due + 1ms } }
  expect between(pipe, Details { ..pipe, undo_hours: 8 })
    == Changes { undo_hours: Change { was: 6.5, became: 8 } }
}

test "the fallback has changed exactly when the crew would build something else" {
  for (options, fallback, built) in [
    ([(1, "Oak veneer"), (2, "Ash")], 1, some("Oak veneer")),
    ([(1, "Oak"), (2, "Ash veneer")], 1, none),
    ([(1, "Ash"), (2, "Oak")], 1, some("Ash")),
    ([(1, "Ash"), (2, "Oak")], 2, none),
    ([(2, "Ash"), (1, "Oak")], 1, none),
  ] {
    expect between(oak_or_ash, with_options(options, fallback)) == Changes {
      options: Change { was: ["Oak", "Ash"], became: options.map(option => Text(option.1)) },
      fallback: built.map(text => Change<Text> { was: "Oak", became: text }),
    }
  }
}

test "removing options and typing them back changes nothing" {
  expect between(oak_or_ash, with_options([(7, "Oak"), (8, "Ash")], fallback: 7)).is_empty()
}
