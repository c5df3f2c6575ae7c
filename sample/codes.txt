KAYAX
RX PRO
