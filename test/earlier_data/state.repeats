νύ†Aª­£€Φ1?ώEπ³ξw:ªμ‰ΊΘΨ*οSqL¨ε