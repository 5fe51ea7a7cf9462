<!doctype html>
<html lang="en">
<head>
  <meta charset="utf-8">
  <meta name="viewport" content="width=device-width, initial-scale=1">
  <title>The Rabbit Examination</title>
  <meta name="description" content="Bounce one rabbit into a hall of multiplying hats, and finish with exactly the number that the examiner asks for.">
  <link rel="icon" href="/icon.svg">
  %SCRIPTS%
  %STYLES%
</head>
<body></body>
</html>
