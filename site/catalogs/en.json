{
  "text: This isn't valid.": "A price or a budget has at most two decimal places, and other numbers have none. Use plain digits.",
  "text: That could be two numbers. Write {whole} or {decimal}.": "That could be {whole} or {decimal}. A price or a budget has at most two decimal places, and other numbers have none."
}
