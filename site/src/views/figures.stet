import ../rules/wording

// Text in which no line breaks between a figure and its unit. A no-break space wouldn't do, since
// a line can also break at the hyphen in "20-inch".
pub view Figures(text: Str) {
  for at, word in wording.words_with_units(text) key at {
    if at > 0 { " " }
    if wording.is_figure(word) { <span class="figure">{word}</span> } else { {word} }
  }
}
