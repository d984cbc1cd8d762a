<!doctype html>
<html lang="en">
<head>
  <meta charset="utf-8">
  <meta name="viewport" content="width=device-width, initial-scale=1">
  <title>Drought Gene Explorer</title>
  <meta name="description" content="Draw boxes on the time curves of thousands of genes, and see which functions are unusually common among them.">
  %SCRIPTS%
  %STYLES%
</head>
<body></body>
</html>
