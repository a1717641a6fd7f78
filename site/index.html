<!doctype html>
<html lang="en">
<head>
  <meta charset="utf-8">
  <meta name="viewport" content="width=device-width, initial-scale=1">
  <title>Catalyst Trial Constraint Builder</title>
  <meta name="description" content="Say which laboratory settings may go together, and get a short list of trials that covers every pair still possible.">
  %SCRIPTS%
  %STYLES%
</head>
<body></body>
</html>
