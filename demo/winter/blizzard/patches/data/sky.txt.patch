{
  "before": "692c25b219d54a14deab48f604b7aac5804117933b1898400ee2859b69191950",
  "after": "02bb30fe3f0322eed2692d0c1493acf5285fd4512edb7436ec45919a6bbd3deb",
  "steps": [
    {
      "keep": 17
    },
    {
      "text": "with driving snow\n"
    }
  ]
}
