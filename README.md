# stability
A Stet package that computes Allan deviation at doubling averaging times from an endless stream of readings.
