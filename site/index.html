<!doctype html>
<html lang="en">
<head>
  <meta charset="utf-8">
  <meta name="viewport" content="width=device-width, initial-scale=1">
  <title>Proof Reading Circle</title>
  <meta name="description" content="Mark a proof’s assumptions and steps, link what each relies on, and see how far a single doubt spreads.">
  <link rel="icon" href="/icon.svg">
  %SCRIPTS%
  %STYLES%
</head>
<body></body>
</html>
