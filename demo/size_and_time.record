ËÂdË÷7Å‰Kcostlymap 1X.size, SHA-256 of the first 1024 bytes, SHA-256L/here/trio/1U4 1800000000000000000ÁüúÁù¬X a¾U¨âö´ár3‹Ýñ„ÖÛî)ÉˆSà H^Îçò{šð´Áù¬X a¾U¨âö´ár3‹Ýñ„ÖÛî)ÉˆSà H^Îçò{šð´L/here/trio/2U4 1800000000000000000ÁüúÁù¬X a¾U¨âö´ár3‹Ýñ„ÖÛî)ÉˆSà H^Îçò{šð´Áù¬X a¾U¨âö´ár3‹Ýñ„ÖÛî)ÉˆSà H^Îçò{šð´L/here/trio/3U4 1800000000000000000ÁüúÁù¬X Ì[†t´´/5º»yâ#œ#¿þe¡W~>dhw