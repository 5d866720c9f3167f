// What a gown looks like.

pub table Silhouette | label: Str {
  a_line             | "A-line"
  ball_gown          | "Ball gown"
  mermaid            | "Mermaid"
  sheath             | "Sheath"
  empire             | "Empire"
}

pub table Shade | label: Str {
  ivory         | "Ivory"
  white         | "White"
  champagne     | "Champagne"
  blush         | "Blush"
}
