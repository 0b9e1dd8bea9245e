expect hint(Status { flowers: 9, awaits_fresh_sheet: true })
  == "Your picture stays until you take a fresh sheet."
