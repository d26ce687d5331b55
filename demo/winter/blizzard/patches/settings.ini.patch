{
  "before": "e7d3b3e6be9b520c60f3f4eb6b5e49ec5d8d656b1804cbf688abf7b90dbe57c3",
  "after": "44bcb7c2678ad3595995435e6d65abb6bd4f250a9640abfe6a9acc12206c16fd",
  "steps": [
    {
      "keep": 16
    },
    {
      "drop": 11
    },
    {
      "text": "wolves = 9\n"
    }
  ]
}
