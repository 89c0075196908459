# Two presses start. Neither takes work until its epoch is saved.
boot 1
garment 1
save 1
boot 2
save 2

# Press 1 reports one garment, and then two. Only the first report arrives for now.
garment 1
tick 1
save 1
deliver 3 to 2
garment 1
tick 1
save 1

# It crashes with a third garment unsaved, and crashes again just as its next epoch lands.
garment 1
crash 1
boot 1
crash 1 saved
boot 1
save 1
garment 1

# The late report from its first boot gets credit. A repeat and a stale one add nothing.
deliver 4 to 2
deliver 4 to 2
deliver 3 to 2

# Its next report brings the two presses together.
tick 1
save 1
deliver 6 to 2
