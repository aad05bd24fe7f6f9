# files: legacy/supplier_record.py
