import ./gap { Cut, Request }
import ./lines { Line }

// Measures as if every character were one unit wide and one high.
pub fn fixed_pitch(block_lengths: [List<Size>], request: Request) -> List<Line> {
  width = request.screen.width
  length = block_lengths[request.chapter][request.block]
  List.filled_by(length.ceil_div(width), row => Line { start: row * width, height: 1 })
}

// A chapter whose blocks take ten positions each, and one line on a screen that's nine or more
// wide.
pub fn short_blocks(count: Size) -> List<Size> { List.filled(count, Size(9)) }

pub fn one_line(_request: Request) -> List<Line> { [Line { start: 0, height: 1 }] }

pub data FontMissing {}

// A page's start, end and height.
pub fn extent(page: Cut) -> (Int, Int, Int) { (page.start, page.end, page.height) }
