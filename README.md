# visits

Chooses the fewest visits that fall inside every item's window of acceptable days.
