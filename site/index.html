<!doctype html>
<html lang="en">
<head>
  <meta charset="utf-8">
  <meta name="viewport" content="width=device-width, initial-scale=1">
  <title>The Kite That Unravels</title>
  <meta name="description" content="A puzzle in which a kite steals its string from the washing, one stripe at a time.">
  <link rel="icon" href="/kite.svg" type="image/svg+xml">
  %SCRIPTS%
  %STYLES%
</head>
<body></body>
</html>
