// A drawing of a gown on a dress form, in its silhouette and shade.
import ../../share/style { Shade, Silhouette }

pub view GownSketch(silhouette: Silhouette, shade: Shade) {
  <svg
    class="sketch shade-{shade.name}"
    viewBox="0 0 200 266"
    role="img"
    aria-label="{silhouette.label}, {shade.label}"
  >
    <path class="arch" d="M14 266V98a86 86 0 0 1 172 0V266Z"/>
    <path class="stand" d="M100 24V254M82 257Q100 246 118 257"/>
    <path
      class="torso"
      d="M94 30H106V38Q110 44 124 47Q127 51 120 68L114 101H86L80 68Q73 51 76 47Q90 44 94 38Z"
    />
    <path class="cloth" d={skirt(silhouette)}/>
    <path class="folds" d={folds(silhouette)}/>
    <path class="cloth" d={bodice(silhouette)}/>
    <path
      class="sash"
      d={if silhouette is :empire { "M82 79Q100 84 118 79" } else { "M86 100Q100 104 114 100" }}
    />
  </svg>
}

table bodice(silhouette: Silhouette) -> Literal {
  :a_line    => "M79 46L86 44L100 72L114 44L121 46Q123 68 114 101H86Q77 68 79 46Z"
  :ball_gown => "M72 54Q88 54 100 66Q112 54 128 54L129 65L120 68L114 101H86L80 68L71 65Z"
  :mermaid   => "M79 64Q89 52 100 67Q111 52 121 64L114 101H86Z"
  :sheath    => "M78 46L83 44Q100 56 117 44L122 46Q122 70 114 101H86Q78 70 78 46Z"
  :empire    => "M69 60Q71 44 85 44Q87 62 100 62Q113 62 115 44Q129 44 131 60L121 64L118 80H82L79 64Z"
}

table skirt(silhouette: Silhouette) -> Literal {
  :a_line    => "M86 100C76 135 58 190 44 232Q100 248 156 232C142 190 124 135 114 100Z"
  :ball_gown => "M86 100C52 112 30 170 22 228Q100 254 178 228C170 170 148 112 114 100Z"
  :mermaid   => "M86 100Q72 122 86 176Q76 208 46 232Q100 250 154 232Q124 208 114 176Q128 122 114 100Z"
  :sheath    => "M86 100Q75 120 78 160Q79 205 70 236Q100 244 130 236Q121 205 122 160Q125 120 114 100Z"
  :empire    => "M82 78C76 120 66 180 56 234Q100 246 144 234C134 180 124 120 118 78Z"
}

table folds(silhouette: Silhouette) -> Literal {
  :a_line    => "M91 108Q80 170 68 236M98 124Q95 180 92 239M104 112Q111 180 116 238M110 110Q124 170 138 235"
  :ball_gown => "M88 106Q56 150 48 234M95 108Q80 165 78 239M104 110Q116 165 116 240M112 106Q142 150 150 235"
  :mermaid   => "M86 176Q100 183 114 176M91 184Q84 214 68 237M100 186V240M109 184Q116 214 132 237"
  :sheath    => "M92 118Q88 180 86 238M107 150Q108 200 114 238"
  :empire    => "M89 88Q82 160 74 237M97 90Q95 170 93 239M104 90Q108 170 110 239M112 88Q120 160 128 236"
}
