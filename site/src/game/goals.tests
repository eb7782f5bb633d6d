expect Goal.all.map(goal => Int(goal.reward)) == [20, 30, 50, 80, 100, 100, 200]
