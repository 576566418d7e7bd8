// Reads the Netpbm formats PGM, PPM and PAM. A file has to hold exactly one whole image, since a
// missing or a leftover byte is how an unfinished save shows.
import ./geometry { Extent, Length }

pub const bytes_per_pixel = 4

// Rows from top to bottom, each pixel as red, green, blue and alpha.
pub data Image { extent: Extent, pixels: List<u8> }
  where pixels.size == extent.width * extent.height * bytes_per_pixel

pub table Problem | message: LogLine {
  unknown_format  | "it isn't a PGM, PPM or PAM image"
  bad_header      | "its header is invalid"
  bad_size        | "its width or height isn't from 1 to 65,536"
  bad_sample      | "it has a sample that isn't a number up to its maximum"
  cut_short       | "it ends early"
  leftover_bytes  | "it goes on after its last pixel"
}

// Gray, gray and alpha, RGB, or RGB and alpha.
type Channels = Int where 1 <= it <= 4
type MaxSample = Int where 1 <= it <= 65_535

data Header { extent: Extent, channels: Channels, max_sample: MaxSample, is_text: Bool }

// The part of a file that hasn't been read yet.
type Input { rest: [u8] }

const whitespace = ascii_set(" \t\r\n\u{b}\u{c}")
const word_ends = ascii_set(" \t\r\n\u{b}\u{c}#")
const line_ends = ascii_set("\r\n")

// Reads just the header.
pub fn extent_of(file: [u8]) -> Extent {
  var input = Input { rest: file }
  input.header().extent
}

pub fn decode(file: [u8]) -> Image {
  var input = Input { rest: file }
  header = input.header()
  count = header.extent.area() * header.channels
  samples = if header.is_text {
    input.text_samples(count, header.max_sample)
  } else {
    input.binary_samples(count, header.max_sample)
  }

  Image { extent: header.extent, pixels: to_rgba(samples, header.channels) }
}

fn Input.header(edit self) -> Header {
  if @rest.size < 2 { fail Problem.cut_short }
  if @rest[0] != 'P' { fail Problem.unknown_format }
  kind = @rest[1]
  @rest = @rest[2..]
  match kind {
    '2' => @short_header(channels: 1, is_text: true)
    '3' => @short_header(channels: 3, is_text: true)
    '5' => @short_header(channels: 1, is_text: false)
    '6' => @short_header(channels: 3, is_text: false)
    '7' => @pam_header()
    else => fail Problem.unknown_format
  }
}

fn Input.short_header(edit self, channels: Channels, is_text: Bool) -> Header {
  width = @length()
  height = @length()
  max_sample = @max_sample()
  @end_header()
  Header { extent: Extent { width, height }, channels, max_sample, is_text }
}

fn Input.pam_header(edit self) -> Header {
  var width: Length? = none, height: Length? = none
  var channels: Channels? = none, max_sample: MaxSample? = none
  loop {
    match @word().utf8() else fail Problem.bad_header {
      "WIDTH" => width = @length()
      "HEIGHT" => height = @length()
      "DEPTH" => channels = Channels.of(@number()) else fail Problem.bad_header
      "MAXVAL" => max_sample = @max_sample()
      "TUPLTYPE" => @skip_line()  // The depth says what the channels are.
      "ENDHDR" => break
      else => fail Problem.bad_header
    }
  }

  @end_header()
  Header {
    extent: Extent {
      width: width else fail Problem.bad_header,
      height: height else fail Problem.bad_header,
    },
    channels: channels else fail Problem.bad_header,
    max_sample: max_sample else fail Problem.bad_header,
    is_text: false,
  }
}

// Exactly one whitespace byte ends a header, because the first sample may look like another.
fn Input.end_header(edit self) {
  if @rest.starts_with("#") { @skip_line() }
  if @rest.is_empty() { fail Problem.cut_short }
  @rest = @rest[1..]
}

fn Input.length(edit self) -> Length { Length.of(@number()) else fail Problem.bad_size }

fn Input.max_sample(edit self) -> MaxSample { MaxSample.of(@number()) else fail Problem.bad_header }

fn Input.number(edit self) -> Int { @word().parse_digits(10) else fail Problem.bad_header }

// A word has to be followed by something, or a file that ends in 25 could be on its way to 255.
fn Input.word(edit self) -> [u8] {
  @skip_blanks()
  end = @rest.find_in(word_ends) else fail Problem.cut_short
  word = @rest[..end]
  @rest = @rest[end..]
  word
}

fn Input.skip_blanks(edit self) {
  loop {
    @rest = @rest[@rest.skip(0, whitespace)..]
    if not @rest.starts_with("#") { return }
    @skip_line()
  }
}

fn Input.skip_line(edit self) { @rest = @rest[(@rest.find_in(line_ends) else @rest.size)..] }

fn Input.text_samples(edit self, count: Int, max_sample: MaxSample) -> List<u8> {
  var samples = List<u8>()
  for _ in 0..count {
    sample = @word().parse_digits(10) else fail Problem.bad_sample
    samples.push(to_byte(sample, max_sample))
  }

  @skip_blanks()
  if not @rest.is_empty() { fail Problem.leftover_bytes }
  samples
}

fn Input.binary_samples(self, count: Int, max_sample: MaxSample) -> List<u8> {
  sample_size = if max_sample > 255 { 2 } else { 1 }
  if @rest.size < count * sample_size { fail Problem.cut_short }
  if @rest.size > count * sample_size { fail Problem.leftover_bytes }
  if max_sample == 255 { return copy @rest }

  var samples = List<u8>()
  for bytes in @rest.chunks(sample_size) {
    sample = if sample_size == 2 { Int(bytes[0]) * 256 + bytes[1] } else { Int(bytes[0]) }
    samples.push(to_byte(sample, max_sample))
  }

  samples
}

// Scales a sample to the nearest value from 0 to 255.
fn to_byte(sample: Int, max_sample: MaxSample) -> u8 {
  if sample > max_sample { fail Problem.bad_sample }
  u8((sample * 255 + max_sample / 2) / max_sample)
}

fn to_rgba(take samples: List<u8>, channels: Channels) -> List<u8> {
  if channels == bytes_per_pixel { return samples }

  var pixels = List<u8>()
  pixels.reserve(samples.size / channels * bytes_per_pixel)
  for pixel in samples.chunks(channels) {
    pixels.extend(match channels {
      1 => [pixel[0], pixel[0], pixel[0], 255]
      2 => [pixel[0], pixel[0], pixel[0], pixel[1]]
      else => [pixel[0], pixel[1], pixel[2], 255]
    })
  }

  pixels
}
