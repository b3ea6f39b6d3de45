bill = float(input("Bill: "))
percent = float(input("Tip: "))
people = int(input("People: "))
tip = int(bill * percent / 100)
print("Tip:", tip)
print("Each:", round((bill + tip) / people, 2))
