{
  "title": "Tip calculator",
  "run": [
    { "file": "main.py", "command": ["python3", "{file}"] },
    { "file": "*.py", "command": ["python3", "{file}"] },
    { "file": "*.sh", "command": ["bash", "{file}"] },
    { "file": "*.js", "command": ["node", "{file}"] },
    { "file": "*.java", "command": ["java", "{file}"] },
    { "file": "*.c", "command": ["sh", "-c", "cc -w \"$0\" -o program && ./program", "{file}"] }
  ],
  "values": {
    "bill": { "words": ["bill", "check", "meal", "cost", "price", "$"], "answer": "80" },
    "percent": { "words": ["tip", "gratuity", "percent", "percentage", "%"], "answer": "15" },
    "people": { "words": ["people", "how many", "diners", "guests", "party", "split"], "answer": "4" },
    "again": { "words": ["another", "again", "y/n", "yes/no"], "answer": "n" }
  },
  "results": {
    "tip": { "words": ["tip", "gratuity"], "tolerance": "0.01" },
    "total": { "words": ["total", "with tip", "including tip"], "tolerance": "0.01" },
    "share": { "words": ["each", "per person", "per head", "share", "apiece"], "tolerance": "0.01" }
  },
  "cases": [
    { "name": "round numbers", "skill": "arithmetic", "points": 2, "expect": { "tip": "12", "share": "23" } },
    {
      "name": "cents",
      "skill": "arithmetic",
      "points": 2,
      "answers": { "bill": "47.50", "percent": "18", "people": "3" },
      "expect": { "tip": "8.55", "share": "18.68" }
    },
    { "name": "a word for the bill", "skill": "bad answers", "bad": { "bill": "lots" } },
    { "name": "nobody to pay", "skill": "bad answers", "bad": { "people": "0" } },
    { "name": "input ends early", "skill": "end of input", "end_input_at": "percent" }
  ]
}
