act,members
The Tides,Ann Reed; Bo Lund
