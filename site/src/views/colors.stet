import ../rules/matches { Stage }

// A stage has the same color wherever it's drawn.
pub table color_of(stage: Stage) -> Literal {
  :group(0)          => "#7cd4fd"
  :group(1)          => "#86e8b4"
  :group(2)          => "#d3ec7c"
  :group(3)          => "#9db8ff"
  :group(4)          => "#6fe3dc"
  :group(5)          => "#e6d3b0"
  :group(6)          => "#a9dc8e"
  :group(_)          => "#c3d0e0"
  :knockout          => "#c0a8ff"
  :second_chance     => "#ffa3cf"
  :third_place       => "#f2b08a"
  :final or :decider => "#ffd84d"
}
