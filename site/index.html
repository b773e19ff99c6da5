<!doctype html>
<html lang="en">
<head>
  <meta charset="utf-8">
  <meta name="viewport" content="width=device-width, initial-scale=1">
  <title>The Onion Seller's Round</title>
  <meta name="description" content="A word puzzle on a bicycle. Sell one lettered onion at each village, and spell a word with the rest.">
  <link rel="icon" href="onion.svg">
  %SCRIPTS%
  %STYLES%
</head>
<body></body>
</html>
