// What a decoder remembers between pieces, and why the cuts make no difference.
part of pgm

// The decoder is partway through a header or its pixels, as `pending` is, and has met no fault.
pub spec fn Decoder.is_ready(self) -> Bool {
  @partial_bytes == @pending().size
    and if @pixels_left == 0 {
      @parser.has_read(@header) and @meter.pixels.is_empty()
    } else {
      @is_in_pixels()
    }
}

spec fn HeaderParser.has_read(self, bytes: [u8]) -> Bool {
  fields_of(bytes) is some(fields)
    and fields.number == @number
    and fields.is_in_comment == @is_in_comment
    and fields.has_space == (@part is not :letter_p | :digit_5 | :space)
    and (fields.has_space or @number is none)
    and match @part {
      :letter_p => bytes.size == 0
      :digit_5 => bytes.size == 1
      :space | :width => bytes.size >= 2 and fields.numbers.is_empty()
      :height(width) => fields.numbers == [width]
      :max_label(screen) => fields.numbers == [screen.width, screen.height]
    }
}

spec fn Decoder.is_in_pixels(self) -> Bool {
  @screen is some(screen)
    and @parser == HeaderParser {}
    and numbers_in(@header) == [screen.width, screen.height, @max_label]
    and @max_label >= 1
    and @pixels_left > 0
    and @meter.width() == screen.width
    and @meter.pixels.size + @pixels_left == screen.width * screen.height
}

// The bytes of the frame that isn't whole yet.
pub spec fn Decoder.pending(self) -> [u8] { @header + @meter.pixels }

proof fn last_shape_is_highest(found: [Shape], pixels: [u8], width: Side) {
  require are_shapes_of(found, pixels, width)
  claim every label in pixels {
    label == 0 or (found.size > 0 and label <= found[found.size - 1].board)
  } by {
    prove label == 0 or counted(pixels, width, label).pixels > 0
  }
}

proof fn header_ends_once(header: [u8], longer: [u8]) {
  require numbers_in(header).size == 3, header.is_prefix_of(longer), header.size < longer.size
  decreases longer.size
  claim fields_of(longer) is none

  shorter = longer[..longer.size - 1]
  if header.size < shorter.size { header_ends_once(header, shorter) }
}

// Some bytes can only be split into pictures in one way, so how they were cut can't matter.
pub proof fn splits_one_way(some_way: [Picture], another: [Picture]) {
  require every picture in some_way + another { picture.is_valid() }
  require bytes_of(some_way) == bytes_of(another)
  decreases some_way.size
  claim some_way == another

  if some_way.size > 0 and another.size > 0 {
    starts_one_way(some_way[0], bytes_of(some_way[1..]), another[0], bytes_of(another[1..]))
    splits_one_way(some_way[1..], another[1..])
  }
}

proof fn starts_one_way(a: Picture, after_a: [u8], b: Picture, after_b: [u8]) {
  require a.is_valid(), b.is_valid(), a.header + a.pixels + after_a == b.header + b.pixels + after_b
  claim a == b, after_a == after_b

  if a.header.size < b.header.size { header_ends_once(a.header, b.header) }
  if b.header.size < a.header.size { header_ends_once(b.header, a.header) }
}
