// The canvas's drawings and handwriting, for use in the rest of the page.
import ./drawing/alphabet
import ./drawing/apparatus
import ./rules/equipment { Kind }

pub view Apparatus(kind: Kind) {
  <svg class="apparatus" viewBox="-28 -25 56 44" aria-hidden="true">
    for index, shape in apparatus.picture(kind) key index {
      <path d={shape.path} fill={shape.fill else "none"}/>
    }
  </svg>
}

pub view Handwriting(text: Str) {
  live writing = alphabet.spell(text)

  <span class="sr-only">{text}</span>
  <svg class="handwriting" viewBox="-2 -19 {@writing.width + 6.0} 27" aria-hidden="true">
    for index, letter in @writing.letters key index {
      <path d={letter.strokes} transform="translate({letter.x} 0) skewX(-7)"/>
    }
  </svg>
}
