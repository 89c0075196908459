# Two presses start.
boot 1
save 1
boot 2
save 2

# Press 1 saves and reports two garments. It crashes with a third unsaved, and starts again.
garment 1
garment 1
tick 1
save 1
garment 1
crash 1
boot 1
save 1

# The report from before the crash reaches press 2 late, and twice.
deliver 3 to 2
deliver 3 to 2
