expect "{Fraction(6, 20)}" == "3/10"
expect "{Fraction(0, 20)}" == "0/1"
expect Fraction(6, 20).to_float() == 0.3
