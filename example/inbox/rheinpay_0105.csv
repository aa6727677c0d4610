Datum;Stufe;Transaktion;Referenz;Betrag
04.01.2027;1;T2001;RP-881;980,00
