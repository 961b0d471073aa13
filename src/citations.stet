// Finds the citations that refer to a bibliography entry, by giving its abbreviation.
