{
  "before": "99908aa887e762758c69fde9c0f14009965d7321ba4ddbc57b364e0cf8c0c876",
  "after": "e7d3b3e6be9b520c60f3f4eb6b5e49ec5d8d656b1804cbf688abf7b90dbe57c3",
  "steps": [
    {
      "drop": 16
    },
    {
      "text": "season = winter\n"
    },
    {
      "keep": 11
    }
  ]
}
