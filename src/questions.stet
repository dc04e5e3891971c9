// Sentences whose helper comes before the doer, as in "Did Mia run?"
