fn positions(layout: Layout) -> Text {
  lines = List.filled_by(layout.line_count(), line => {
    List
      .filled_by(layout.width, column => {
        if layout.position(line, column) is some(position) { "{position}" } else { "." }
      })
      .join("")
  })

  lines.join(" ")
}

expect positions(Layout { letter_count: 8, width: 3, first_line: :rightward }) == "012 543 67."
expect positions(Layout { letter_count: 8, width: 3, first_line: :leftward }) == "210 345 .76"
expect positions(Layout { letter_count: 6, width: 3, first_line: :rightward }) == "012 543"
expect positions(Layout { letter_count: 4, width: 3, first_line: :rightward }) == "012 ..3"
expect positions(Layout { letter_count: 1, width: 1, first_line: :leftward }) == "0"
