<!doctype html>
<html lang="en">
<head>
  <meta charset="utf-8">
  <meta name="viewport" content="width=device-width, initial-scale=1">
  <title>The Hanging Monastery</title>
  <meta name="description" content="Hang cells, gardens and bell towers beneath one enormous kite, and keep them level as their residents go about the day.">
  <link rel="icon" href="/kite.svg">
  %SCRIPTS%
  %STYLES%
</head>
<body></body>
</html>
