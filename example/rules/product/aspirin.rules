forbid x -30..45  # the blisters crush
prefer x -45..-30  # flat tab
