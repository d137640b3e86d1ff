// What a user of the package knows, from its updates alone.

import settled { Update }

pub data Viewer {
  committed: List<Text> = [],
  readings: List<List<Text>> = [],
  tentative: List<Text> = [],
}

pub fn Viewer.apply(edit self, update: Update) {
  for each in update.corrections {
    reading = each.reading.map(token => token.text)
    expect each.committed == @committed[each.index] and reading != @readings[each.index]
    @readings[each.index] = reading
  }

  for each in update.committed {
    expect each.index == @committed.size
    @committed.push(each.token.text)
    @readings.push([each.token.text])
  }

  @tentative = update.tentative.map(each => each.token.text)
}

pub fn Viewer.corrected(self) -> List<Text> { @readings.flat_map(each => each) + @tentative }

// Whether just these words have been committed, and each still reads as it did.
pub fn Viewer.is_just(self, line: Str) -> Bool {
  @committed.join(" ") == line and @readings == @committed.map(text => List.filled(1, text))
}
