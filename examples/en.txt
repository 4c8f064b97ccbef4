Convention on the Fisheries of the Northern Strait

Article 1
Scope

1. This Convention applies to the waters north of 62 degrees latitude. It covers all vessels longer than 12 metres, whatever flag they fly, but it does not cover warships or vessels engaged in scientific research.

2. For the purposes of this Convention:
(a) "catch" means all fish taken on board; and
(b) "season" means the period from 1 March to 31 October.

Article 2
Catch limits

The total catch of cod shall not exceed 14,500 tonnes in any season. Each Party shall report its catch every month. A Party that exceeds its share by more than 2.5 per cent shall have twice the excess deducted in the following season.

Article 3
Withdrawal

A Party may withdraw by giving 90 days' notice to the Depositary. Its outstanding debts remain payable.
