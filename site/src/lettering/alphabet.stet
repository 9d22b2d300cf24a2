// Her handwriting, as the strokes of a pen. A semicolon lifts the pen, and each stroke curves
// through its points. y is 0 on the line, 10 at the top of an x, and 15 at the top of a capital.
import ../drawing/point { Point }

pub data Letter { character: Char, strokes: List<List<Point>> }

const copybook = """
  ! 0.6,15 0.2,5; 0,0.6 0.2,0
  ' 1,15.5 0,11.5
  ( 3,16 0,7 3,-3
  ) 0,16 3,7 0,-3
  , 1.4,1 1,-1 0,-3
  - 0,5.5 5,6
  . 0,0.6 0.3,0
  0 4.5,14 1,11.5 0,5 3.5,0 7.5,4 7.5,11 3.5,14
  1 0,10.5 4,14; 4,14 3.6,0
  2 0.5,11 4,14 7.5,11.5 5,5.5 0,0; 0,0 8,0.4
  3 0.5,12.5 4,14 7,11.5 3,7.8; 3,7.8 7.8,5 5,0.4 0,1.2
  4 4.5,14 0,4.2; 0,4.2 9,4.6; 6.6,10 6.2,0
  5 7.5,14 1.5,13.8; 1.5,13.8 0.8,7.8; 0.8,7.8 5,8.6 8,4.6 4.6,0.2 0,1.2
  6 6.5,14 2,11 0,4 3.6,0 7.6,3.4 5,8 0.4,5.4
  7 0,13.7 8,14; 8,14 4.6,7 2.6,0
  8 6.6,13 3.6,14 0.8,11.4 4,7.4 7.6,3.4 3.8,0 0.2,3 4,7.6 7,11.6
  9 7.4,12 4,14 0.2,10.6 3,6.6 7.4,10; 7.5,12.6 7.2,5 5.6,0
  : 0.3,9 0.5,8.4; 0,1.6 0.3,1
  ? 0,12.5 3.6,15 7,12.4 3.8,8 3,4.8; 3,0.6 3.2,0
  A 0,0 5.6,15; 5.6,15 10.4,0; 1.4,4.8 9.4,5.6
  B 0.5,15 0.3,0; 0,14.4 5,14.8 7.4,11.6 2.6,8; 2.6,8 8,6.4 7.6,1.8 0,0
  C 9.4,13 6,15 1.4,11.6 0,5 4,0 9.6,2
  D 0.7,15 0.4,0; 0,15 6.6,13.4 9.8,7.6 6.6,1.8 0,0
  E 0.4,15 0,0; 0.4,14.7 8,15.1; 0.2,7.6 6.4,8; 0,0 8.2,0.4
  F 0.4,15 0,0; 0.4,14.7 8,15.1; 0.2,7.6 6.4,8
  G 9.4,13.4 6,15 1.4,11.6 0,5 4,0 8.6,1.8 10,6.6; 5.4,6.4 10.8,6.8
  H 0.4,15 0,0; 9,15.2 8.7,0; 0,7.2 9,7.9
  I 3.2,15 2.8,0; 0.2,14.8 6,15.1; 0,0 5.8,0.2
  J 6.6,15 6.4,4 3.4,0 0,2.8; 2.6,14.8 9.4,15.1
  K 0.4,15 0,0; 8.4,15 0.4,6.6; 2.4,8.4 9,0
  L 0.5,15 0,0; 0,0 7.8,0.5
  M 0,0 1.4,15; 1.4,15 6.2,4; 6.2,4 11.4,15; 11.4,15 12.4,0
  N 0,0 0.5,15; 0.5,15 9,0; 9,0 9.6,15.2
  O 6.4,15 1.6,12.4 0,5.6 4.6,0 10,3.4 10.6,11 5,14.8
  P 0.6,15 0.2,0; 0,14.4 5.4,14.8 8.4,11.2 5.4,7.2 0.5,6.4
  Q 6.4,15 1.6,12.4 0,5.6 4.6,0 10,3.4 10.6,11 5,14.8; 6,4.4 11.4,-1.4
  R 0.6,15 0.2,0; 0,14.4 5.4,14.8 8,11.4 5,8 0.8,7.2; 2.6,7.2 8.8,0
  S 8.2,13.6 4.4,15 0.8,12 4,8 8.4,4 4.8,0 0,1.8
  T 5.4,15 5,0; 0,14.6 10.6,15.3
  U 0.3,15 0.3,5 4.4,0 8.8,5 9.4,15
  V 0,15 4.6,0; 4.6,0 10,15.2
  W 0,15 3,0; 3,0 7,11; 7,11 10.6,0; 10.6,0 14.4,15.2
  X 0.4,15 9,0; 9,15 0,0
  Y 0,15 4.6,7; 9.4,15.2 4.6,7; 4.6,7 4.3,0
  Z 0.4,14.7 9,15; 9,15 0,0; 0,0 9.4,0.4
  a 6.8,8.6 4,10 0.6,7 0.3,2 3,0.2 6.8,4; 7,10 6.9,3 7.8,0
  b 0.4,15.6 0,0; 0.3,6 4,9.8 7.4,6.4 5.4,1.2 0.2,0.6
  c 6.6,8.8 4,10 0.6,7 0.4,2.4 3.4,0 7,1.6
  d 6.8,8.4 4,9.8 0.6,7 0.3,2 3,0.2 6.8,4; 7.3,15.6 6.9,4 7.6,0
  e 0.4,4.8 5,5.4 6.8,7.8 4,10 0.6,7.2 0.4,2.4 3.6,0 7.2,1.6
  f 6.4,14.8 4.2,15.4 2.5,12 2.2,0; 0,8.8 5.8,9.4
  g 6.8,8.6 4,10 0.6,7 0.4,2.6 3,0.8 6.8,4.4; 7.1,10 6.8,-1.4 4,-5 0.4,-3.6
  h 0.4,15.6 0,0; 0.2,5.4 4,9.8 6.8,7.6 7.1,0
  i 0.3,9.8 0.1,0; 0.4,14.4 0.7,14
  j 2.8,9.8 2.8,-1.6 1.4,-4.8 -1.2,-4.2; 2.8,14.4 3.1,14
  k 0.4,15.6 0,0; 6.4,10 0.3,4.4; 2,5.6 7,0
  l 0.4,15.6 0.1,3 1.4,0
  m 0.1,10 0,0; 0.1,6 3.2,9.8 5.6,8 5.8,0.4; 5.8,6 8.8,9.8 11.3,8 11.7,0
  n 0.1,10 0,0; 0.1,5.4 4,9.9 6.8,7.8 7.1,0
  o 4.4,10 0.8,7.8 0.2,3 3.4,0 7.2,3 7,8 3.4,9.8
  p 0.3,10 0,-5; 0.3,6.4 4,10 7.4,6.6 5.4,1.4 0.3,0.9
  q 6.8,8.6 4,10 0.6,7 0.4,2.4 3,0.6 6.8,4.2; 7.1,10 6.7,-5; 6.7,-5 8.6,-3.4
  r 0.1,10 0.1,0; 0.2,5.6 2.8,9.4 5.6,9.6
  s 6,9 3.2,10 0.6,7.8 3.2,5.2 6.2,2.6 3.4,0 0,1.2
  t 2.5,14 2.1,3 3.4,0.1 5.8,0.9; 0,9.3 5.8,9.9
  u 0.2,10 0.2,3 2.8,0 6.7,4.4; 6.9,10 6.8,3 7.4,0
  v 0,10 3.5,0; 3.5,0 7.4,10.2
  w 0,10 2.5,0; 2.5,0 5.6,8; 5.6,8 8.4,0; 8.4,0 11.4,10.2
  x 0.2,10 7,0; 7,10 0,0
  y 0.2,10 0.4,3.6 3,1 6.7,5; 7,10 6.7,-1.4 4,-5 0.6,-3.6
  z 0.3,9.7 6.8,10; 6.8,10 0,0; 0,0 7.2,0.3
  """

// The letters are in order of their character codes, and the first is the space.
pub fn letters() -> List<Letter> {
  [Letter { character: ' ', strokes: [] }] + copybook.lines().map(read_letter)
}

fn read_letter(line: Str) -> Letter {
  strokes = line[2..].split(';').list().map(stroke => stroke.words().list().map(read_point))
  Letter { character: Char(line[0]), strokes }
}

fn read_point(text: Str) -> Point {
  numbers = text.split(',').list().filter_map(number => number.to_float())
  [x, y] = numbers else panic("a point in the copybook needs two numbers")
  Point(x, y)
}

test "the letters are in order, as a font's index needs them to be" {
  codes = letters().map(letter => Int(letter.character))
  for i in 1..codes.size { expect codes[i - 1] < codes[i] }
}
