textarea { max-height: none; resize: none; overflow-wrap: anywhere; }

/* A field can cut its text off, so paper gets the text instead. */
.printed { display: none; }

@media print {
  input, textarea { display: none; }
  .printed { display: block; white-space: normal; overflow-wrap: anywhere; }
}
