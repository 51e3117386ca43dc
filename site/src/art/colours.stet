import ../rules/facts { Fact }

pub table glaze_colour(glaze: Fact) -> Literal {
  :tenmoku    => "#3d2a22"
  :celadon    => "#8fb8a0"
  :cobalt     => "#31539c"
  :wood_ash   => "#b5ab72"
  :tin_white  => "#f4f0e6"
  :copper_red => "#8c3340"
  else        => "#d9992e"
}

pub table clay_colour(clay: Fact) -> Literal {
  :stoneware  => "#9a9a94"
  :porcelain  => "#f7f5f0"
  :river_clay => "#cfae62"
  :black_clay => "#2b2a2c"
  :scraps     => "#8d7d6e"
  else        => "#b5583a"
}
