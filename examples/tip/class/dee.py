import sys

try:
    bill = float(input("Bill? "))
    percent = float(input("How much tip on the bill? "))
    people = int(input("Diners? "))
    share = bill * (1 + percent / 100) / people
    print("Tip", bill * percent / 100)
    print("Share", share)
except (ValueError, ZeroDivisionError, EOFError):
    sys.exit("Sorry, I can't work with that.")
