washed, coated, inspected
