def ask(question, convert):
    while True:
        try:
            value = convert(input(question))
            if value > 0:
                return value
        except ValueError:
            pass
        print("Sorry, that has to be a number above zero.")


try:
    print("Welcome to the tip calculator!")
    bill = ask("What was the bill? $", float)
    percent = ask("What percentage would you like to give? ", float)
    people = ask("How many people are paying? ", int)
except EOFError:
    raise SystemExit("\nGoodbye.")

tip = bill * percent / 100
print(f"Your {percent:g}% tip is ${tip:.2f}, and each of you pays ${(bill + tip) / people:.2f}.")
