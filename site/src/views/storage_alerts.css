.keeping { margin-top: 1rem }
