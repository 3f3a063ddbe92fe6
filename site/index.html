<!doctype html>
<html lang="en">
<head>
  <meta charset="utf-8">
  <meta name="viewport" content="width=device-width, initial-scale=1">
  <title>Riffle the Shredded Letter</title>
  <meta name="description" content="A letter has been shredded. Cut, reverse and riffle its strips until you can read it.">
  <meta name="theme-color" content="#17453b">
  <link rel="icon" href="icon.svg">
  %SCRIPTS%
  %STYLES%
</head>
<body></body>
</html>
