<!doctype html>
<html lang="en">
<head>
  <meta charset="utf-8">
  <meta name="viewport" content="width=device-width, initial-scale=1">
  <title>Nested Treasure Odds</title>
  <meta name="description" content="Nest reward tables, and see the exact chance of each item and how long an unlucky player waits for it.">
  %SCRIPTS%
  %STYLES%
</head>
<body></body>
</html>
