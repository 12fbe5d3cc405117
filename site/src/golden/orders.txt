order 1.1, spring 33 | 70 cm sandwich 0:1 22:2 40:1 | 130 cm melba 0:3 1:4 5:3 8:2 10:1 14:2 70:3 80:2 82:1 | 155 cm brioche 0:4 20:3 22:2 24:1 28:2 83:3 84:4 85:3 91:2 94:1
order 1.2, spring 114 | 30 cm doorstop 0:1 44:0 | 60 cm sandwich 0:1 64:2 65:1 92:0 | 105 cm brioche 0:1 81:2 83:3 86:2 94:3 96:2 108:1
order 1.3, spring 43 | 85 cm brioche 0:2 42:1 | 110 cm doorstop 0:1 31:2 60:1 | 125 cm melba 0:1 1:2 57:3 60:4 61:3 67:2 70:1 | 150 cm rye 0:2 70:3 72:2 78:1
order 1.4, spring 1 | 75 cm brioche 0:2 75:1 | 90 cm rye 0:1 67:2 88:1 | 130 cm melba 0:4 3:3 33:4 37:3 40:2 42:1 46:2 102:3 112:2 114:1 | 150 cm sandwich 0:2 112:3 117:2
order 1.5, spring 35 | 60 cm brioche 0:2 26:1 | 75 cm sandwich 0:1 1:2 42:1 | 95 cm rye 0:1 20:2 57:1 | 120 cm melba 0:2 2:1 5:2 64:4 65:3 72:2 75:1 | 145 cm doorstop 0:2 85:1
order 2.1, spring 87 | 30 cm sandwich 0:1 78:0 | 45 cm rye 0:1 103:0 | 80 cm brioche 0:1 95:2 99:3 103:2 118:1
order 2.2, spring 108 | 35 cm brioche 0:1 67:0 | 50 cm sandwich 0:1 88:0 | 95 cm rye 0:1 91:2 105:1
order 2.3, spring 11 | 95 cm melba 0:2 71:3 78:2 82:1 | 110 cm doorstop 0:1 63:2 92:1 | 125 cm rye 0:2 98:1 | 150 cm brioche 0:1 13:2 24:3 32:4 33:3 34:4 39:3 42:2 44:1 48:2 102:3 104:4 105:3 111:2 114:1
order 2.4, spring 4 | 50 cm melba 0:2 42:1 | 115 cm brioche 0:2 91:3 98:2 102:1 | 130 cm doorstop 0:1 34:2 109:1 | 150 cm sandwich 0:2 109:3 114:2 118:1
order 2.5, spring 120 | 25 cm brioche 0:1 35:0 | 45 cm sandwich 0:1 70:0 | 60 cm melba 0:1 46:2 68:1 82:0 | 105 cm rye 0:1 83:2 99:1 118:0 | 120 cm doorstop 0:1 91:2 107:1
order 3.1, spring 25 | 60 cm brioche 0:2 36:1 | 100 cm rye 0:1 18:2 70:1 | 130 cm melba 0:3 9:4 13:3 16:2 18:1 22:2 78:3 88:2 90:1
order 3.2, spring 4 | 85 cm melba 0:2 70:3 77:2 81:1 | 115 cm doorstop 0:1 61:2 102:1 | 145 cm brioche 0:2 16:1 29:2 30:1 31:2 42:3 46:2 49:1 52:2 106:3 109:4 110:3 115:2 118:1
order 3.3, spring 115 | 30 cm doorstop 0:1 43:0 | 45 cm rye 0:1 75:0 | 85 cm brioche 0:1 70:2 74:3 76:2 94:1 107:0 | 105 cm sandwich 0:1 84:2 106:1
order 3.4, spring 25 | 65 cm melba 0:2 40:1 | 95 cm rye 0:1 30:2 67:1 | 135 cm doorstop 0:1 4:2 90:1 | 155 cm sandwich 0:2 90:3 96:2 99:1
order 3.5, spring 114 | 30 cm melba 0:1 50:0 | 45 cm brioche 0:1 47:2 49:1 75:0 | 65 cm doorstop 0:1 98:0 | 105 cm rye 0:1 89:2 105:1 | 120 cm sandwich 0:1 90:2 95:3 98:2 116:1
order 4.1, spring 57 | 105 cm doorstop 0:1 29:2 43:1 | 125 cm sandwich 0:2 45:3 48:2 53:1 | 155 cm melba 0:1 3:2 57:3 59:4 60:5 61:3 62:4 65:3 67:2 69:1 71:0 74:1
order 4.2, spring 118 | 25 cm sandwich 0:1 34:0 | 50 cm brioche 0:1 44:2 54:1 77:0 | 110 cm doorstop 0:1 90:2 103:1
order 4.3, spring 26 | 65 cm brioche 0:2 41:1 | 95 cm rye 0:1 29:2 66:1 | 115 cm melba 0:3 5:2 8:1 11:2 69:3 78:2 81:1 | 150 cm sandwich 0:2 87:3 92:2 96:1
order 4.4, spring 45 | 75 cm brioche 0:2 31:1 | 90 cm rye 0:1 23:2 44:1 | 115 cm doorstop 0:1 20:2 61:1 | 135 cm melba 0:1 4:2 62:4 64:3 70:2 73:1
order 4.5, spring 2 | 80 cm brioche 0:2 79:1 | 95 cm rye 0:1 53:2 90:1 | 110 cm doorstop 0:1 72:2 101:1 | 130 cm melba 0:4 2:3 32:4 36:3 39:2 41:1 45:2 101:3 111:2 113:1 | 145 cm sandwich 0:2 108:3 114:2 118:1
order 5.1, spring 10 | 90 cm rye 0:1 58:2 79:1 | 110 cm doorstop 0:1 64:2 93:1 | 155 cm melba 0:3 37:5 38:4 42:3 43:2 46:1 50:2 104:3 106:4 107:5 108:3 109:4 112:3 114:2 116:1 118:0
order 5.2, spring 101 | 30 cm doorstop 0:1 57:0 | 55 cm brioche 0:1 66:2 78:1 99:0 | 95 cm sandwich 0:1 92:2 112:1
order 5.3, spring 0 | 65 cm melba 0:2 65:1 | 80 cm sandwich 0:1 19:2 81:1 | 100 cm rye 0:1 43:2 95:1 | 120 cm doorstop 0:1 55:2 109:1
order 5.4, spring 0 | 60 cm brioche 0:2 61:1 | 125 cm doorstop 0:1 47:2 111:1 | 145 cm melba 0:3 41:4 47:3 49:2 51:1 55:2 111:4 113:3 115:4 117:3 120:2 | 160 cm sandwich 0:2 117:3
order 5.5, spring 20 | 75 cm brioche 0:2 56:1 | 90 cm rye 0:1 48:2 69:1 | 105 cm melba 0:1 10:2 69:3 77:2 80:1 | 125 cm doorstop 0:1 27:2 91:1 | 145 cm sandwich 0:2 90:3 96:2 100:1
order 6.1, spring 17 | 105 cm doorstop 0:1 69:2 83:1 | 120 cm rye 0:2 90:1 | 155 cm brioche 0:2 8:3 16:4 36:3 38:2 40:1 44:2 99:3 100:4 101:3 107:2 110:1
order 6.2, spring 112 | 40 cm sandwich 0:1 71:0 | 60 cm melba 0:1 54:2 76:1 90:0 | 110 cm brioche 0:1 83:2 88:3 91:2 94:3 102:2 111:1
order 6.3, spring 113 | 30 cm brioche 0:1 53:0 | 45 cm doorstop 0:1 77:0 | 105 cm sandwich 0:1 86:2 108:1 | 120 cm rye 0:1 96:2 115:1
order 6.4, spring 103 | 25 cm sandwich 0:1 49:0 | 40 cm doorstop 0:1 79:0 | 70 cm brioche 0:1 72:2 92:1 111:0 | 85 cm melba 0:1 79:2 80:3 84:4 85:2 91:3 96:2 105:1
order 6.5, spring 116 | 25 cm rye 0:1 29:0 | 45 cm sandwich 0:1 74:0 | 70 cm brioche 0:1 59:2 79:1 98:0 | 120 cm doorstop 0:1 95:2 111:1 | 135 cm melba 0:2 2:1 85:2 91:3 92:5 93:4 94:2 95:3 97:4 98:5 100:4 108:3 117:2
order 7.1, spring 11 | 105 cm doorstop 0:1 75:2 89:1 | 140 cm rye 0:2 105:1 | 160 cm sandwich 0:2 106:3 112:2 115:1
order 7.2, spring 29 | 105 cm doorstop 0:1 57:2 71:1 | 130 cm sandwich 0:2 75:3 79:2 84:1 | 145 cm brioche 0:1 4:2 5:1 6:2 17:3 21:2 24:1 27:2 81:3 84:4 85:3 90:2 93:1
order 7.3, spring 57 | 85 cm brioche 0:2 28:1 | 110 cm doorstop 0:1 17:2 46:1 | 145 cm melba 0:2 54:4 56:3 58:4 60:3 63:2 65:1 68:0 71:1 | 160 cm sandwich 0:2 60:3 66:2 69:1
order 7.4, spring 100 | 25 cm doorstop 0:1 42:0 | 40 cm melba 0:1 47:2 59:1 81:0 | 90 cm sandwich 0:1 93:2 110:1 | 105 cm brioche 0:1 95:2 97:3 100:2 108:3 110:2
order 7.5, spring 0 | 75 cm brioche 0:2 76:1 | 90 cm rye 0:1 68:2 89:1 | 110 cm sandwich 0:2 102:1 | 125 cm doorstop 0:1 47:2 111:1 | 140 cm melba 0:3 39:4 44:3 46:2 48:1 52:2 108:3 110:4 112:3 113:4 114:3 118:2 120:1
order 8.1, spring 90 | 25 cm doorstop 0:1 52:0 | 45 cm rye 0:1 100:0 | 80 cm melba 0:1 89:2 91:3 96:2 116:1
order 8.2, spring 30 | 105 cm doorstop 0:1 56:2 70:1 | 130 cm brioche 0:2 73:3 81:2 85:1 | 150 cm rye 0:2 83:3 85:2 91:1
order 8.3, spring 14 | 95 cm melba 0:2 68:3 75:2 79:1 | 110 cm doorstop 0:1 60:2 89:1 | 130 cm sandwich 0:2 90:3 94:2 99:1 | 150 cm brioche 0:1 10:2 21:3 29:4 30:3 31:4 36:3 39:2 41:1 45:2 99:3 101:4 102:3 108:2 111:1
order 8.4, spring 106 | 25 cm sandwich 0:1 46:0 | 40 cm rye 0:1 76:0 | 55 cm melba 0:1 56:2 76:1 94:0 | 100 cm doorstop 0:1 99:2 108:1
order 8.5, spring 112 | 25 cm rye 0:1 33:0 | 40 cm doorstop 0:1 70:0 | 55 cm melba 0:1 50:2 70:1 88:0 | 90 cm sandwich 0:1 81:2 98:1 117:0 | 105 cm brioche 0:1 83:2 85:3 88:2 96:3 98:2 110:1
order 9.1, spring 3 | 90 cm rye 0:1 65:2 86:1 | 110 cm doorstop 0:1 71:2 100:1 | 125 cm melba 0:4 13:3 14:4 15:3 28:4 33:3 34:2 37:1 41:2 97:3 100:4 101:3 107:2 110:1
order 9.2, spring 4 | 105 cm doorstop 0:1 82:2 96:1 | 135 cm rye 0:2 110:1 | 155 cm melba 0:3 43:5 44:4 48:3 49:2 52:1 56:2 110:3 112:4 113:5 114:3 115:4 118:3 120:2
order 9.3, spring 31 | 60 cm melba 0:2 28:1 | 90 cm brioche 0:2 49:3 52:2 58:1 | 125 cm doorstop 0:1 16:2 80:1 | 145 cm rye 0:2 80:3 81:2 88:1
order 9.4, spring 18 | 50 cm melba 0:2 28:1 | 75 cm brioche 0:2 58:1 | 130 cm doorstop 0:1 20:2 95:1 | 145 cm sandwich 0:2 92:3 98:2 102:1
order 9.5, spring 1 | 75 cm melba 0:2 65:3 69:2 75:1 | 90 cm sandwich 0:2 87:1 | 115 cm doorstop 0:1 64:2 105:1 | 130 cm brioche 0:2 102:3 110:2 114:1 | 145 cm rye 0:2 110:3 111:2 118:1
order 10.1, spring 10 | 80 cm brioche 0:2 71:1 | 115 cm doorstop 0:1 55:2 96:1 | 160 cm rye 0:2 107:3 110:2 115:1
order 10.2, spring 92 | 45 cm melba 0:1 63:2 75:1 96:0 | 80 cm brioche 0:1 90:2 94:3 98:2 113:1 | 95 cm sandwich 0:1 101:2
order 10.3, spring 116 | 25 cm doorstop 0:1 26:0 | 55 cm sandwich 0:1 86:0 | 80 cm melba 0:1 63:2 65:3 70:2 90:1 104:0 | 125 cm rye 0:1 95:2 115:1
order 10.4, spring 8 | 75 cm brioche 0:2 68:1 | 90 cm rye 0:1 60:2 81:1 | 120 cm doorstop 0:1 47:2 101:1 | 155 cm melba 0:3 39:5 40:4 44:3 45:2 48:1 52:2 106:3 108:4 109:5 110:3 111:4 114:3 116:2 118:1 120:0
order 10.5, spring 37 | 70 cm brioche 0:2 35:1 | 85 cm melba 0:2 37:3 44:2 48:1 | 100 cm sandwich 0:2 58:1 | 115 cm doorstop 0:1 28:2 69:1 | 135 cm rye 0:2 77:1
order 11.1, spring 114 | 45 cm melba 0:1 41:2 53:1 74:0 | 65 cm doorstop 0:1 98:0 | 115 cm sandwich 0:1 88:2 93:3 95:2 112:1
order 11.2, spring 58 | 105 cm doorstop 0:1 28:2 42:1 | 135 cm rye 0:2 56:1 | 150 cm melba 0:2 55:3 57:4 58:3 59:4 62:3 64:2 66:1 70:0 71:1
order 11.3, spring 12 | 65 cm melba 0:2 53:1 | 80 cm sandwich 0:1 7:2 69:1 | 95 cm rye 0:1 43:2 80:1 | 110 cm brioche 0:2 81:3 87:2 91:1
order 11.4, spring 0 | 70 cm sandwich 0:1 55:2 73:1 | 95 cm melba 0:2 82:3 89:2 93:1 | 115 cm doorstop 0:1 65:2 106:1 | 140 cm rye 0:2 116:1
order 11.5, spring 1 | 80 cm sandwich 0:1 18:2 80:1 | 95 cm rye 0:1 54:2 91:1 | 110 cm doorstop 0:1 73:2 102:1 | 125 cm melba 0:4 15:3 16:4 17:3 30:4 35:3 36:2 39:1 43:2 99:3 102:4 103:3 109:2 112:1 | 140 cm brioche 0:2 31:1 43:2 50:1 53:2 107:3 109:4 110:3 116:2 119:1
order 12.1, spring 15 | 90 cm sandwich 0:2 73:1 | 110 cm doorstop 0:1 59:2 88:1 | 140 cm brioche 0:2 17:1 29:2 36:1 39:2 93:3 95:4 96:3 102:2 105:1
order 12.2, spring 55 | 105 cm doorstop 0:1 31:2 45:1 | 125 cm melba 0:2 45:3 48:4 49:3 55:2 58:1 | 150 cm rye 0:2 58:3 60:2 66:1
order 12.3, spring 2 | 45 cm melba 0:2 37:1 | 105 cm brioche 0:2 88:3 93:2 98:1 | 135 cm doorstop 0:1 27:2 113:1 | 150 cm sandwich 0:2 111:3 116:2 120:1
order 12.4, spring 19 | 75 cm sandwich 0:1 17:2 58:1 | 90 cm rye 0:1 49:2 70:1 | 115 cm brioche 0:2 76:3 83:2 87:1 | 145 cm melba 0:3 22:4 28:3 30:2 32:1 36:2 92:4 94:3 96:4 98:3 101:2 103:1 106:0 109:1
order 12.5, spring 7 | 45 cm melba 0:2 32:1 | 80 cm brioche 0:2 74:1 | 105 cm rye 0:1 26:2 91:1 | 120 cm sandwich 0:2 92:3 94:2 100:1 | 135 cm doorstop 0:1 22:2 108:1
order 13.1, spring 39 | 105 cm doorstop 0:1 47:2 61:1 | 125 cm brioche 0:2 62:3 69:2 73:1 | 145 cm rye 0:2 72:3 73:2 80:1
order 13.2, spring 42 | 105 cm doorstop 0:1 44:2 58:1 | 130 cm rye 0:2 69:1 | 155 cm brioche 0:4 11:3 13:2 15:1 19:2 74:3 75:4 76:3 82:2 85:1
order 13.3, spring 115 | 40 cm brioche 0:1 67:0 | 60 cm doorstop 0:1 92:0 | 110 cm sandwich 0:1 87:2 91:3 94:2 108:1 | 135 cm melba 0:2 3:1 86:2 92:3 93:5 94:4 95:2 96:3 98:4 99:5 101:4 109:3 118:2
order 13.4, spring 40 | 70 cm sandwich 0:1 15:2 33:1 | 85 cm melba 0:2 34:3 41:2 45:1 | 115 cm doorstop 0:1 25:2 66:1 | 150 cm brioche 0:3 3:4 4:3 5:4 10:3 13:2 15:1 19:2 73:3 75:4 76:3 82:2 85:1
order 13.5, spring 17 | 45 cm melba 0:2 22:1 | 65 cm brioche 0:2 50:1 | 90 cm sandwich 0:2 71:1 | 105 cm rye 0:1 16:2 81:1 | 135 cm doorstop 0:1 12:2 98:1
order 14.1, spring 100 | 25 cm melba 0:1 54:0 | 40 cm rye 0:1 82:0 | 80 cm sandwich 0:1 87:2 102:1
order 14.2, spring 49 | 90 cm sandwich 0:2 39:1 | 110 cm doorstop 0:1 25:2 54:1 | 160 cm brioche 0:3 2:4 7:3 9:2 11:1 14:2 68:3 70:4 71:3 77:2 80:1
order 14.3, spring 114 | 30 cm brioche 0:1 52:0 | 50 cm rye 0:1 82:0 | 80 cm melba 0:1 65:2 67:3 72:2 92:1 106:0 | 100 cm sandwich 0:1 82:2 103:1
order 14.4, spring 0 | 55 cm melba 0:2 53:1 | 100 cm rye 0:1 43:2 95:1 | 120 cm brioche 0:2 98:3 105:2 109:1 | 140 cm doorstop 0:1 19:2 118:1
order 14.5, spring 0 | 75 cm melba 0:2 66:3 70:2 76:1 | 95 cm brioche 0:2 83:3 88:2 92:1 | 115 cm doorstop 0:1 65:2 106:1 | 130 cm sandwich 0:2 104:3 108:2 113:1 | 145 cm rye 0:2 111:3 112:2 119:1
order 15.1, spring 119 | 30 cm sandwich 0:1 46:0 | 65 cm brioche 0:1 52:2 72:1 91:0 | 115 cm doorstop 0:1 91:2 105:1
order 15.2, spring 26 | 105 cm doorstop 0:1 60:2 74:1 | 120 cm rye 0:2 81:1 | 145 cm brioche 0:1 7:2 8:1 9:2 20:3 24:2 27:1 30:2 84:3 87:4 88:3 93:2 96:1
order 15.3, spring 120 | 35 cm sandwich 0:1 55:0 | 60 cm doorstop 0:1 87:0 | 105 cm brioche 0:1 75:2 77:3 80:2 88:3 90:2 102:1 116:0 | 120 cm rye 0:1 89:2 108:1
order 15.4, spring 80 | 25 cm brioche 0:1 75:0 | 40 cm rye 0:1 102:0 | 75 cm sandwich 0:1 104:2 119:1 | 90 cm melba 0:3 5:2 9:1 105:2 107:3 108:4 110:2 114:3
order 15.5, spring 24 | 75 cm brioche 0:2 52:1 | 90 cm rye 0:1 44:2 65:1 | 105 cm melba 0:1 6:2 65:3 73:2 76:1 | 125 cm doorstop 0:1 23:2 87:1 | 140 cm sandwich 0:2 84:3 89:2 93:1
order 16.1, spring 117 | 25 cm rye 0:1 28:0 | 40 cm melba 0:1 30:2 42:1 64:0 | 115 cm doorstop 0:1 93:2 107:1
order 16.2, spring 12 | 65 cm brioche 0:2 55:1 | 120 cm doorstop 0:1 43:2 97:1 | 150 cm sandwich 0:2 101:3 106:2 110:1
order 16.3, spring 117 | 40 cm rye 0:1 65:0 | 60 cm brioche 0:1 52:2 69:1 88:0 | 115 cm sandwich 0:1 85:2 90:3 92:2 109:1 | 130 cm doorstop 0:1 97:2 115:1
order 16.4, spring 111 | 45 cm doorstop 0:1 79:0 | 60 cm rye 0:1 96:0 | 115 cm brioche 0:1 87:2 89:3 93:4 94:2 97:3 105:2 118:1 | 150 cm sandwich 0:2 2:3 7:2 11:1 104:2 107:3 109:4 110:2 115:3
order 16.5, spring 49 | 75 cm melba 0:2 17:3 21:2 27:1 | 90 cm rye 0:1 19:2 40:1 | 105 cm brioche 0:2 41:3 46:2 51:1 | 120 cm sandwich 0:2 50:3 52:2 58:1 | 145 cm doorstop 0:2 71:1
order 17.1, spring 7 | 80 cm brioche 0:2 74:1 | 115 cm doorstop 0:1 58:2 99:1 | 155 cm sandwich 0:2 108:3 114:2 117:1
order 17.2, spring 102 | 25 cm rye 0:1 43:0 | 60 cm brioche 0:1 67:2 84:1 103:0 | 105 cm doorstop 0:1 103:2 115:1
order 17.3, spring 6 | 65 cm melba 0:2 59:1 | 95 cm rye 0:1 49:2 86:1 | 125 cm brioche 0:2 95:3 102:2 106:1 | 140 cm sandwich 0:2 102:3 107:2 111:1
order 17.4, spring 10 | 75 cm sandwich 0:1 26:2 67:1 | 90 cm rye 0:1 58:2 79:1 | 125 cm melba 0:4 6:3 7:4 8:3 21:4 26:3 27:2 30:1 34:2 90:3 93:4 94:3 100:2 103:1 | 160 cm doorstop 0:2 116:1
order 17.5, spring 119 | 25 cm doorstop 0:1 23:0 | 40 cm sandwich 0:1 64:0 | 55 cm brioche 0:1 48:2 60:1 81:0 | 85 cm rye 0:1 76:2 85:1 106:0 | 125 cm melba 0:1 82:3 85:4 90:5 91:4 92:6 93:3 105:2 114:1
order 18.1, spring 24 | 70 cm sandwich 0:1 31:2 49:1 | 120 cm melba 0:4 8:3 10:2 13:1 16:2 75:4 76:3 83:2 86:1 | 150 cm brioche 0:2 11:3 19:4 20:3 21:4 26:3 29:2 31:1 35:2 89:3 91:4 92:3 98:2 101:1
order 18.2, spring 116 | 30 cm melba 0:1 48:0 | 55 cm rye 0:1 86:0 | 115 cm doorstop 0:1 94:2 108:1
order 18.3, spring 9 | 65 cm melba 0:2 56:1 | 95 cm rye 0:1 46:2 83:1 | 120 cm sandwich 0:2 90:3 92:2 98:1 | 135 cm doorstop 0:1 20:2 106:1
order 18.4, spring 113 | 25 cm melba 0:1 41:0 | 45 cm rye 0:1 77:0 | 120 cm doorstop 0:1 98:2 114:1 | 150 cm sandwich 0:3 5:2 9:1 102:2 105:3 107:4 108:2 113:3 120:2
order 18.5, spring 105 | 30 cm rye 0:1 56:0 | 45 cm doorstop 0:1 85:0 | 60 cm melba 0:1 61:2 83:1 97:0 | 85 cm brioche 0:1 80:2 84:3 86:2 104:1 117:0 | 105 cm sandwich 0:1 94:2 116:1
order 19.1, spring 17 | 90 cm sandwich 0:2 71:1 | 110 cm doorstop 0:1 57:2 86:1 | 135 cm rye 0:2 97:1
order 19.2, spring 21 | 105 cm doorstop 0:1 65:2 79:1 | 125 cm sandwich 0:2 81:3 84:2 89:1 | 160 cm rye 0:2 96:3 99:2 104:1
order 19.3, spring 15 | 55 cm melba 0:2 38:1 | 100 cm rye 0:1 28:2 80:1 | 120 cm sandwich 0:2 84:3 86:2 92:1 | 155 cm brioche 0:2 10:3 18:4 38:3 40:2 42:1 46:2 101:3 102:4 103:3 109:2 112:1
order 19.4, spring 28 | 70 cm sandwich 0:1 27:2 45:1 | 95 cm rye 0:1 27:2 64:1 | 115 cm doorstop 0:1 37:2 78:1 | 145 cm melba 0:3 13:4 19:3 21:2 23:1 27:2 83:4 85:3 87:4 89:3 92:2 94:1 97:0 100:1
order 19.5, spring 106 | 25 cm brioche 0:1 49:0 | 45 cm sandwich 0:1 84:0 | 70 cm melba 0:1 66:2 71:3 73:2 90:1 107:0 | 110 cm doorstop 0:1 102:2 115:1 | 130 cm rye 0:2 5:1 107:2
order 20.1, spring 0 | 70 cm sandwich 0:1 55:2 73:1 | 135 cm melba 0:3 36:4 41:3 43:2 45:1 49:2 107:4 109:3 115:2 118:1 | 155 cm brioche 0:1 14:2 25:3 33:4 53:3 55:2 57:1 61:2 116:3 117:4 118:3
order 20.2, spring 70 | 105 cm doorstop 0:1 16:2 30:1 | 120 cm brioche 0:2 28:3 35:2 39:1 | 150 cm melba 0:2 43:3 45:4 46:3 47:4 50:3 52:2 54:1 58:0 59:1
order 20.3, spring 6 | 75 cm sandwich 0:1 30:2 71:1 | 95 cm rye 0:1 49:2 86:1 | 115 cm doorstop 0:1 59:2 100:1 | 135 cm melba 0:3 30:4 35:3 37:2 39:1 43:2 101:4 103:3 109:2 112:1
order 20.4, spring 119 | 45 cm rye 0:1 71:0 | 85 cm brioche 0:1 66:2 70:3 72:2 90:1 103:0 | 100 cm sandwich 0:1 77:2 98:1 116:0 | 135 cm melba 0:1 82:2 88:3 89:5 90:4 91:2 92:3 94:4 95:5 97:4 105:3 114:2 119:1
order 20.5, spring 107 | 25 cm melba 0:1 47:0 | 40 cm brioche 0:1 75:0 | 55 cm sandwich 0:1 95:0 | 105 cm doorstop 0:1 98:2 110:1 | 120 cm rye 0:1 102:2
order 21.1, spring 11 | 55 cm melba 0:2 42:1 | 105 cm rye 0:1 22:2 87:1 | 130 cm doorstop 0:1 27:2 102:1
order 21.2, spring 50 | 105 cm doorstop 0:1 36:2 50:1 | 125 cm rye 0:2 59:1 | 140 cm melba 0:1 2:2 58:3 60:4 62:3 63:4 64:3 68:2 70:1
order 21.3, spring 9 | 85 cm brioche 0:2 76:1 | 110 cm doorstop 0:1 65:2 94:1 | 125 cm sandwich 0:2 93:3 96:2 101:1 | 155 cm rye 0:2 106:3 109:2 114:1
order 21.4, spring 107 | 40 cm brioche 0:1 75:0 | 55 cm melba 0:1 55:2 75:1 93:0 | 105 cm doorstop 0:1 98:2 110:1 | 120 cm rye 0:1 102:2
order 21.5, spring 14 | 75 cm melba 0:2 52:3 56:2 62:1 | 100 cm sandwich 0:2 81:1 | 115 cm doorstop 0:1 51:2 92:1 | 130 cm brioche 0:2 89:3 97:2 101:1 | 145 cm rye 0:2 97:3 98:2 105:1
order 22.1, spring 104 | 25 cm brioche 0:1 51:0 | 50 cm rye 0:1 92:0 | 90 cm sandwich 0:1 89:2 106:1
order 22.2, spring 118 | 30 cm melba 0:1 46:0 | 95 cm brioche 0:1 72:2 74:3 78:2 98:1 111:0 | 110 cm rye 0:1 86:2 104:1
order 22.3, spring 18 | 75 cm brioche 0:2 58:1 | 115 cm doorstop 0:1 47:2 88:1 | 135 cm melba 0:3 18:4 23:3 25:2 27:1 31:2 89:4 91:3 97:2 100:1 | 155 cm rye 0:2 97:3 100:2 105:1
order 22.4, spring 112 | 30 cm rye 0:1 49:0 | 55 cm doorstop 0:1 90:0 | 75 cm melba 0:1 63:2 67:3 70:2 89:1 104:0 | 115 cm sandwich 0:1 90:2 95:3 97:2 114:1
order 22.5, spring 36 | 75 cm brioche 0:2 40:1 | 90 cm rye 0:1 32:2 53:1 | 110 cm melba 0:2 56:3 64:2 68:1 | 130 cm doorstop 0:1 2:2 77:1 | 145 cm sandwich 0:2 74:3 80:2 84:1
order 23.1, spring 22 | 60 cm melba 0:2 37:1 | 100 cm rye 0:1 21:2 73:1 | 125 cm brioche 0:2 79:3 86:2 90:1
order 23.2, spring 60 | 105 cm doorstop 0:1 26:2 40:1 | 135 cm melba 0:2 47:4 49:3 55:2 58:1 | 160 cm sandwich 0:2 57:3 63:2 66:1
order 23.3, spring 92 | 30 cm rye 0:1 69:0 | 50 cm brioche 0:1 70:2 80:1 103:0 | 80 cm melba 0:1 87:2 89:3 94:2 114:1 | 95 cm sandwich 0:1 101:2
order 23.4, spring 119 | 35 cm sandwich 0:1 56:0 | 55 cm doorstop 0:1 83:0 | 105 cm rye 0:1 84:2 100:1 119:0 | 140 cm brioche 0:2 1:1 87:2 91:4 94:3 98:4 100:5 102:4 103:3 111:2 120:1
order 23.5, spring 33 | 60 cm brioche 0:2 28:1 | 80 cm melba 0:2 38:3 42:2 47:1 | 95 cm sandwich 0:2 59:1 | 120 cm doorstop 0:1 22:2 76:1 | 145 cm rye 0:2 78:3 79:2 86:1
order 24.1, spring 60 | 105 cm doorstop 0:1 26:2 40:1 | 120 cm melba 0:2 39:4 40:3 47:2 50:1 | 135 cm sandwich 0:2 45:3 51:2 55:1
order 24.2, spring 109 | 35 cm rye 0:1 64:0 | 80 cm brioche 0:1 73:2 77:3 81:2 96:1 113:0 | 95 cm sandwich 0:1 84:2 104:1
order 24.3, spring 111 | 30 cm melba 0:1 53:0 | 50 cm doorstop 0:1 86:0 | 85 cm brioche 0:1 74:2 78:3 80:2 98:1 111:0 | 105 cm sandwich 0:1 88:2 110:1
order 24.4, spring 4 | 70 cm sandwich 0:1 51:2 69:1 | 95 cm melba 0:2 78:3 85:2 89:1 | 115 cm doorstop 0:1 61:2 102:1 | 135 cm rye 0:2 110:1
order 24.5, spring 3 | 70 cm brioche 0:2 69:1 | 95 cm melba 0:2 79:3 86:2 90:1 | 115 cm doorstop 0:1 62:2 103:1 | 130 cm rye 0:2 108:1 | 145 cm sandwich 0:2 107:3 113:2 117:1
order 25.1, spring 106 | 35 cm brioche 0:1 69:0 | 60 cm doorstop 0:1 101:0 | 105 cm sandwich 0:1 93:2 115:1
order 25.2, spring 110 | 30 cm doorstop 0:1 48:0 | 80 cm brioche 0:1 72:2 76:3 80:2 95:1 112:0 | 95 cm sandwich 0:1 83:2 103:1
order 25.3, spring 2 | 65 cm melba 0:2 63:1 | 95 cm rye 0:1 53:2 90:1 | 120 cm brioche 0:2 96:3 103:2 107:1 | 145 cm doorstop 0:1 5:2 118:1
order 25.4, spring 117 | 40 cm sandwich 0:1 66:0 | 65 cm brioche 0:1 54:2 74:1 93:0 | 100 cm melba 0:1 71:2 75:3 78:5 79:2 80:3 84:4 91:3 93:2 101:1 116:0 | 115 cm rye 0:1 90:2 108:1
order 25.5, spring 3 | 75 cm melba 0:2 63:3 67:2 73:1 | 90 cm rye 0:1 65:2 86:1 | 105 cm brioche 0:2 87:3 92:2 97:1 | 120 cm doorstop 0:1 52:2 106:1 | 135 cm sandwich 0:2 102:3 108:2 112:1
order 26.1, spring 2 | 90 cm sandwich 0:2 86:1 | 110 cm doorstop 0:1 72:2 101:1 | 130 cm melba 0:4 2:3 32:4 36:3 39:2 41:1 45:2 101:3 111:2 113:1
order 26.2, spring 10 | 105 cm doorstop 0:1 76:2 90:1 | 130 cm brioche 0:2 93:3 101:2 105:1 | 160 cm sandwich 0:2 107:3 113:2 116:1
order 26.3, spring 111 | 30 cm sandwich 0:1 54:0 | 55 cm doorstop 0:1 91:0 | 105 cm brioche 0:1 84:2 86:3 89:2 97:3 99:2 111:1 | 120 cm rye 0:1 98:2 117:1
order 26.4, spring 120 | 35 cm sandwich 0:1 55:0 | 85 cm brioche 0:1 65:2 69:3 71:2 89:1 102:0 | 100 cm rye 0:1 81:2 95:1 116:0 | 135 cm melba 0:1 81:2 87:3 88:5 89:4 90:2 91:3 93:4 94:5 96:4 104:3 113:2 118:1
order 26.5, spring 3 | 80 cm sandwich 0:1 16:2 78:1 | 95 cm rye 0:1 52:2 89:1 | 110 cm doorstop 0:1 71:2 100:1 | 125 cm brioche 0:2 98:3 105:2 109:1 | 145 cm melba 0:3 38:4 44:3 46:2 48:1 52:2 108:4 110:3 112:4 114:3 117:2 119:1
order 27.1, spring 105 | 45 cm brioche 0:1 56:2 58:1 84:0 | 60 cm doorstop 0:1 102:0 | 110 cm sandwich 0:1 97:2 101:3 104:2 118:1
order 27.2, spring 7 | 65 cm brioche 0:2 60:1 | 85 cm melba 0:2 67:3 74:2 78:1 | 120 cm doorstop 0:1 48:2 102:1
order 27.3, spring 116 | 30 cm melba 0:1 48:0 | 50 cm doorstop 0:1 81:0 | 75 cm brioche 0:1 63:2 84:1 100:0 | 115 cm sandwich 0:1 86:2 91:3 93:2 110:1
order 27.4, spring 2 | 75 cm brioche 0:2 74:1 | 90 cm rye 0:1 66:2 87:1 | 115 cm doorstop 0:1 63:2 104:1 | 150 cm sandwich 0:2 111:3 116:2 120:1
order 27.5, spring 112 | 25 cm rye 0:1 33:0 | 40 cm sandwich 0:1 71:0 | 55 cm melba 0:1 50:2 70:1 88:0 | 105 cm doorstop 0:1 93:2 105:1 | 140 cm brioche 0:3 5:2 8:1 94:2 98:4 101:3 105:4 107:5 109:4 110:3 118:2
order 28.1, spring 115 | 50 cm doorstop 0:1 82:0 | 65 cm brioche 0:1 56:2 76:1 95:0 | 115 cm sandwich 0:1 87:2 92:3 94:2 111:1
order 28.2, spring 40 | 105 cm doorstop 0:1 46:2 60:1 | 145 cm sandwich 0:2 70:3 76:2 80:1 | 160 cm melba 0:3 9:4 10:5 11:4 15:3 16:2 18:1 22:2 78:4 84:3 86:2 88:1 91:0 94:1
order 28.3, spring 13 | 85 cm sandwich 0:2 72:1 | 110 cm doorstop 0:1 61:2 90:1 | 135 cm melba 0:3 23:4 28:3 30:2 32:1 36:2 94:4 96:3 102:2 105:1 | 150 cm rye 0:2 100:3 102:2 108:1
order 28.4, spring 108 | 25 cm doorstop 0:1 34:0 | 60 cm rye 0:1 99:0 | 110 cm brioche 0:1 87:2 92:3 95:2 98:3 106:2 115:1 | 125 cm sandwich 0:2 2:1 98:2 101:3 103:2 104:3 105:2
order 28.5, spring 19 | 50 cm melba 0:2 27:1 | 80 cm sandwich 0:2 62:1 | 115 cm rye 0:2 85:1 | 130 cm doorstop 0:1 19:2 94:1 | 145 cm brioche 0:2 1:1 14:2 15:1 16:2 27:3 31:2 34:1 37:2 91:3 94:4 95:3 100:2 103:1
order 29.1, spring 40 | 70 cm sandwich 0:1 15:2 33:1 | 95 cm melba 0:2 42:3 49:2 53:1 | 150 cm brioche 0:3 3:4 4:3 5:4 10:3 13:2 15:1 19:2 73:3 75:4 76:3 82:2 85:1
order 29.2, spring 120 | 40 cm sandwich 0:1 63:0 | 55 cm melba 0:1 42:2 62:1 80:0 | 110 cm doorstop 0:1 88:2 101:1
order 29.3, spring 110 | 30 cm melba 0:1 54:0 | 45 cm doorstop 0:1 80:0 | 60 cm brioche 0:1 59:2 76:1 95:0 | 100 cm sandwich 0:1 86:2 107:1
order 29.4, spring 39 | 75 cm brioche 0:2 37:1 | 90 cm rye 0:1 29:2 50:1 | 140 cm sandwich 0:2 69:3 74:2 78:1 | 160 cm melba 0:3 10:4 11:5 12:4 16:3 17:2 19:1 23:2 79:4 85:3 87:2 89:1 92:0 95:1
order 29.5, spring 120 | 25 cm doorstop 0:1 22:0 | 40 cm brioche 0:1 62:0 | 90 cm rye 0:1 77:2 89:1 108:0 | 105 cm sandwich 0:1 79:2 101:1 116:0 | 135 cm melba 0:1 81:2 87:3 88:5 89:4 90:2 91:3 93:4 94:5 96:4 104:3 113:2 118:1
order 30.1, spring 18 | 55 cm melba 0:2 35:1 | 130 cm doorstop 0:1 20:2 95:1 | 155 cm rye 0:2 97:3 100:2 105:1
order 30.2, spring 14 | 105 cm doorstop 0:1 72:2 86:1 | 140 cm rye 0:2 102:1 | 155 cm brioche 0:2 11:3 19:4 39:3 41:2 43:1 47:2 102:3 103:4 104:3 110:2 113:1
order 30.3, spring 13 | 75 cm sandwich 0:1 23:2 64:1 | 95 cm melba 0:2 69:3 76:2 80:1 | 115 cm doorstop 0:1 52:2 93:1 | 150 cm brioche 0:1 11:2 22:3 30:4 31:3 32:4 37:3 40:2 42:1 46:2 100:3 102:4 103:3 109:2 112:1
order 30.4, spring 17 | 55 cm brioche 0:2 39:1 | 85 cm sandwich 0:2 68:1 | 145 cm melba 0:3 24:4 30:3 32:2 34:1 38:2 94:4 96:3 98:4 100:3 103:2 105:1 108:0 111:1 | 160 cm rye 0:2 100:3 103:2 108:1
order 30.5, spring 118 | 25 cm melba 0:1 36:0 | 40 cm doorstop 0:1 64:0 | 55 cm sandwich 0:1 84:0 | 90 cm brioche 0:1 68:2 73:3 77:2 92:1 111:0 | 110 cm rye 0:1 86:2 104:1
