// Turns phrases such as "the winter after the mill fire" into possible date ranges.
