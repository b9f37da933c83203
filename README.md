# cupplan

Plans each day's hole positions on surveyed golf greens.
