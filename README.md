# Regional Price Ladders
Chooses natural-looking local prices for an app's plans. It preserves the savings that you advertise
between them, and leaves your prices alone through small swings in exchange rates.
